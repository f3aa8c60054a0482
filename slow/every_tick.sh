#!/bin/sh
# Makes each call's par changes at every tick of day 1, and leaves each alone with dinner at many
# times. It takes about five minutes, so the gate doesn't run it. Run it from the project's top.
set -e

check() {
  answer=$(stet eval --for 30m site/src/calls.stet "$1")
  echo "$answer"
  case $answer in *"=> true (all $2 cases)") ;; *) exit 1 ;; esac
}

check 'night_solved(each(Call.all), [each(0..1440); 4], is_hurried: true) <= 3' 11520
check 'night_solved(each(Call.all), [each(0..1440); 4], is_hurried: false) <= 3' 11520
check 'stays_hungry(each(Call.all), [10 * each(0..=144); 3])' 1160
