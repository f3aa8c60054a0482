#!/bin/sh
# Makes each call's par changes at every tick of day 1 and through its night, and leaves each alone
# with dinner at many times. It takes about five minutes, so the gate doesn't run it. Run it from
# the project's top.
exec stet eval --for 30m site/src/calls.stet <<'END'
expect night_solved(each(Call.all), [each(0..1440); 4], is_hurried: true) <= 3
expect night_solved(each(Call.all), [each(0..1440); 4], is_hurried: false) <= 3
expect night_solved(each(Call.all), [1440 + 10 * each(0..120); 4], is_hurried: false) <= 3
expect stays_hungry(each(Call.all), [10 * each(0..=144); 3])
END
