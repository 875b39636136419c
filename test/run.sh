#!/bin/sh
# Runs the built program, $PROGRAM, on real processes that end in every way that a trial can.
set -eu

cat > simulator <<'END'
#!/bin/sh
name=$(sed 's/^{"name":"\([^"]*\)".*/\1/')
echo "fouling $name"
result='result cleaned_flux=60 clean_membrane_flux=80'
case $name in
  good) echo "$result" ;;
  stalls) trap '' TERM; echo "$result"; sleep 60 & echo $! > helper.pid; wait ;;
  chatters) while :; do echo 'still here'; done ;;
  closes) exec sleep 60 >&- 2>&- ;;
  crashes) echo "$result"; kill -KILL $$ ;;
  fails) echo 'no licence' >&2; exit 7 ;;
  litters) echo "$result"; sleep 60 & echo $! > litter.pid ;;
  tidies) echo "$result"; sleep 0.1 & ;;
  binary) printf 'result cleaned_flux=6\377 clean_membrane_flux=80\n' ;;
esac
END
chmod +x simulator

recipes=
for name in stalls chatters closes good crashes fails litters tidies binary silent; do
  recipes="$recipes${recipes:+,}{\"name\":\"$name\",\"steps\":[]}"
done
echo "{\"bath_litres\":1,\"prices_per_kg\":{},\"recipes\":[$recipes]}" > plan.json

code=0
"$PROGRAM" plan.json --simulator ./simulator --jobs 5 --deadline 5s > report 2> log || code=$?
[ "$code" = 1 ] || { echo "expected exit code 1, but got $code: $(cat log)"; exit 1; }

diff - report <<'END'
Ranking
rank  recipe  recovery  chemical cost  cleaned flux  clean-membrane flux
   1  good    0.750000         0.0000            60                   80
   2  tidies  0.750000         0.0000            60                   80

Unfinished
recipe    why                                                         last progress
stalls    killed at its deadline                                      fouling stalls
chatters  killed at its deadline                                      still here
closes    killed at its deadline                                      fouling closes
crashes   crashed with signal 9                                       fouling crashes
fails     crashed with exit code 7                                    fouling fails
litters   exited while processes that it started were still running   fouling litters
binary    malformed result: a flux in its result line isn't a number  fouling binary
silent    malformed result: it printed no result line                 fouling silent
END

grep -qF '"msg":"trial killed at deadline","recipe":"stalls"' log
grep -qF '"recipe":"fails","line":"no licence"' log

for file in helper.pid litter.pid; do
  if kill -0 "$(cat $file)" 2> /dev/null; then echo "the process in $file is still running"; exit 1; fi
done
