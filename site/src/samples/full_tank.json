{"school":[
{"id":0,"voice":{"range":{"lowest":2,"highest":3},"pitch":26394,"note":2,"is_chirping":false,"accent":-6,"patience":274},"body":{"place":{"x":133.11582187798263,"y":163.1526319345519},"velocity":{"x":-5.319313115143157,"y":4.731479588052139},"gaze":{"x":-0.5999999999999993,"y":-0.7311631579498888}},"home":0,"appetite":"fed","clear_ticks":50319,"is_fry":false},
{"id":1,"voice":{"range":{"lowest":2,"highest":3},"pitch":32999,"note":3,"is_chirping":false,"accent":-1,"patience":169},"body":{"place":{"x":83.24428923197932,"y":180.13871248643454},"velocity":{"x":-6.487067014902876,"y":-5.023977051699273},"gaze":{"x":0.5179297623427511,"y":-0.8549424733532286}},"home":0,"appetite":"fed","clear_ticks":46697,"is_fry":false},
{"id":2,"voice":{"range":{"lowest":2,"highest":3},"pitch":26404,"note":2,"is_chirping":false,"accent":4,"patience":275},"body":{"place":{"x":953.1158218779826,"y":163.1526319345519},"velocity":{"x":-5.319313115143205,"y":4.731479588052139},"gaze":{"x":-0.5999999999999993,"y":-0.7311631579498888}},"home":1,"appetite":"fed","clear_ticks":49105,"is_fry":false},
{"id":3,"voice":{"range":{"lowest":3,"highest":5},"pitch":49496,"note":5,"is_chirping":false,"accent":-4,"patience":294},"body":{"place":{"x":903.2442892319792,"y":180.13871248643454},"velocity":{"x":-6.487067014902955,"y":-5.023977051699273},"gaze":{"x":0.5179297623427511,"y":-0.8549424733532286}},"home":1,"appetite":"fed","clear_ticks":40547,"is_fry":false},
{"id":4,"voice":{"range":{"lowest":2,"highest":3},"pitch":33001,"note":3,"is_chirping":false,"accent":1,"patience":226},"body":{"place":{"x":859.5413217624798,"y":151.77018636038002},"velocity":{"x":0.39517695508240747,"y":-8.577599469613325},"gaze":{"x":0.5999999998684541,"y":-0.5019885290387776}},"home":1,"appetite":"fed","clear_ticks":44294,"parents":{"first":0,"second":1},"is_fry":false},
{"id":5,"voice":{"range":{"lowest":2,"highest":4},"pitch":39606,"note":4,"is_chirping":false,"accent":6,"patience":220},"body":{"place":{"x":854.2917529907511,"y":100.56206870433746},"velocity":{"x":4.112758183355686,"y":-6.194737973124632},"gaze":{"x":0.5999999999999993,"y":0.36294141467545754}},"home":1,"appetite":"fed","clear_ticks":40716,"parents":{"first":3,"second":2},"is_fry":false},
{"id":6,"voice":{"range":{"lowest":3,"highest":4},"pitch":39598,"note":4,"is_chirping":false,"accent":-2,"patience":276},"body":{"place":{"x":39.54132176247994,"y":151.77018636038002},"velocity":{"x":0.3951769550820931,"y":-8.577599469613325},"gaze":{"x":0.5999999998684541,"y":-0.5019885290387776}},"home":0,"appetite":"fed","clear_ticks":44321,"parents":{"first":1,"second":0},"is_fry":false},
{"id":7,"voice":{"range":{"lowest":1,"highest":3},"pitch":22003,"note":1,"is_chirping":false,"accent":3,"patience":245},"body":{"place":{"x":34.29175299075104,"y":100.56206870433746},"velocity":{"x":4.112758183355955,"y":-6.194737973124632},"gaze":{"x":0.5999999999999993,"y":0.36294141467545754}},"home":0,"appetite":"fed","clear_ticks":40745,"parents":{"first":3,"second":2},"is_fry":false},
{"id":10,"voice":{"range":{"lowest":3,"highest":5},"pitch":49505,"note":5,"is_chirping":false,"accent":5,"patience":226},"body":{"place":{"x":70.4635258041642,"y":64.20982655113167},"velocity":{"x":6.076106775857038,"y":-4.896185862395564},"gaze":{"x":0.5321764339084983,"y":0.8466254693162222}},"home":2,"appetite":"fed","clear_ticks":1112,"parents":{"first":1,"second":7},"is_fry":false},
{"id":12,"voice":{"range":{"lowest":1,"highest":2},"pitch":22002,"note":1,"is_chirping":false,"accent":2,"patience":275},"body":{"place":{"x":543.1158218779826,"y":498.15263193455195},"velocity":{"x":-5.319313115143205,"y":4.731479588052158},"gaze":{"x":-0.5999999999999993,"y":-0.7311631579498888}},"home":3,"appetite":"fed","clear_ticks":41937,"parents":{"first":6,"second":7},"is_fry":false},
{"id":13,"voice":{"range":{"lowest":3,"highest":5},"pitch":49494,"note":5,"is_chirping":false,"accent":-6,"patience":169},"body":{"place":{"x":457.7131896010094,"y":497.3563188098758},"velocity":{"x":-1.3486455831800688,"y":-8.59080758354196},"gaze":{"x":0.5999984792953741,"y":-0.681779223706375}},"home":3,"appetite":"fed","clear_ticks":44106,"parents":{"first":3,"second":5},"is_fry":false},
{"id":14,"voice":{"range":{"lowest":4,"highest":5},"pitch":39599,"note":4,"is_chirping":false,"accent":-1,"patience":274},"body":{"place":{"x":458.2865397127083,"y":413.3375236971451},"velocity":{"x":4.848313577670741,"y":-5.458205295036695},"gaze":{"x":0.5999999999999993,"y":0.7311631579498815}},"home":3,"appetite":"fed","clear_ticks":40723,"parents":{"first":1,"second":6},"is_fry":false},
{"id":15,"voice":{"range":{"lowest":2,"highest":3},"pitch":33004,"note":3,"is_chirping":false,"accent":4,"patience":292},"body":{"place":{"x":542.5282978384168,"y":412.52703664460194},"velocity":{"x":8.841039299907832,"y":1.5768191092731467},"gaze":{"x":-0.5999984792953741,"y":0.681779223706362}},"home":3,"appetite":"fed","clear_ticks":44215,"parents":{"first":2,"second":5},"is_fry":false},
{"id":21,"voice":{"range":{"lowest":0,"highest":1},"pitch":17595,"note":0,"is_chirping":false,"accent":-5,"patience":212},"body":{"place":{"x":890.4635258041643,"y":64.20982655113167},"velocity":{"x":6.076106775856956,"y":-4.896185862395564},"gaze":{"x":0.5321764339084983,"y":0.8466254693162222}},"home":4,"appetite":"fed","clear_ticks":41816,"parents":{"first":14,"second":12},"is_fry":false},
{"id":22,"voice":{"range":{"lowest":1,"highest":2},"pitch":22000,"note":1,"is_chirping":false,"accent":0,"patience":217},"body":{"place":{"x":941.8813559233976,"y":69.31959361580394},"velocity":{"x":8.965414624798965,"y":-0.3924898267413102},"gaze":{"x":-0.5871057921646118,"y":0.809477075498513}},"home":4,"appetite":"fed","clear_ticks":40519,"parents":{"first":1,"second":6},"is_fry":false},
{"id":24,"voice":{"range":{"lowest":4,"highest":6},"pitch":59397,"note":6,"is_chirping":false,"accent":-3,"patience":264},"body":{"place":{"x":970.3386682119525,"y":113.25062474816104},"velocity":{"x":4.544363404647957,"y":6.80726077832757},"gaze":{"x":-0.5999999999999993,"y":0.07716532695980208}},"home":4,"appetite":"fed","clear_ticks":40547,"parents":{"first":13,"second":14},"is_fry":false},
{"id":104,"voice":{"range":{"lowest":0,"highest":1},"pitch":17594,"note":0,"is_chirping":false,"accent":-6,"patience":182},"body":{"place":{"x":121.88135592339721,"y":69.31959361580394},"velocity":{"x":8.96541462479934,"y":-0.3924898267413102},"gaze":{"x":-0.5871057921646118,"y":0.809477075498513}},"home":2,"appetite":"fed","clear_ticks":15600,"parents":{"first":7,"second":1},"is_fry":false},
{"id":141,"voice":{"range":{"lowest":4,"highest":6},"pitch":59397,"note":6,"is_chirping":false,"accent":-3,"patience":217},"body":{"place":{"x":150.3386682119524,"y":113.25062474816104},"velocity":{"x":4.544363404648166,"y":6.80726077832757},"gaze":{"x":-0.5999999999999993,"y":0.07716532695980208}},"home":2,"appetite":"fed","clear_ticks":1112,"parents":{"first":7,"second":6},"is_fry":false},
{"id":144,"voice":{"range":{"lowest":2,"highest":4},"pitch":26399,"note":2,"is_chirping":false,"accent":-1,"patience":210},"body":{"place":{"x":34.29175299075104,"y":100.56206870433746},"velocity":{"x":0,"y":0},"gaze":{"x":1,"y":0}},"home":2,"appetite":"new","clear_ticks":0,"parents":{"first":7,"second":0},"is_fry":true},
{"id":145,"voice":{"range":{"lowest":3,"highest":4},"pitch":39604,"note":4,"is_chirping":false,"accent":4,"patience":270},"body":{"place":{"x":903.2442892319792,"y":180.13871248643454},"velocity":{"x":0,"y":0},"gaze":{"x":1,"y":0}},"home":4,"appetite":"new","clear_ticks":0,"parents":{"first":3,"second":2},"is_fry":true}
],
"layout":{"shelters":[{"x":90,"y":290},{"x":910,"y":290},{"x":260,"y":120},{"x":500,"y":290},{"x":740,"y":120}],"feeders":[{"x":90,"y":120},{"x":910,"y":120},{"x":500,"y":455}]},
"calendar":{"ticks":113520},
"pairs":[{"first":13,"second":15},{"first":6,"second":0},{"first":4,"second":2},{"first":141,"second":104},{"first":12,"second":14},{"first":24,"second":21}],
"last_night":{"number":43,"fed_count":18,"hungry":[],"hatched":[144,145]},
"goal":null,
"next_id":146,
"seed":5}
