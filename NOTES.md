# Notes

## Open questions
- **Does progress put off the deadline?** The spec kills trials "that stall past their deadline". Here the deadline is a fixed time from the trial's own start, and progress doesn't move it, so a simulator that prints forever still ends. The price is that a slow but healthy trial is killed too.
- **Should Ctrl-Z be ignored?** While the run is suspended the simulators carry on, and nothing can kill them until it resumes. That's an exception to rule 5's kill at the deadline, and a machine too busy to run the tool delays kills in the same way. The run can't tell when a simulator exited in the meantime, so if the deadline has passed, it doesn't score it. That may throw away a result that was on time. Ignoring Ctrl-Z would avoid both, but you couldn't use it to send a run to the background.
- **What does the real simulator read and print?** The spec gives no format, so README.md defines one. A simulator that speaks another needs a wrapper script. Lines end at a line feed, so a result that follows a carriage return or a byte-order mark counts as progress, and a progress bar that's redrawn on one line can reach the 1 MiB limit. The alternative is to end lines at a carriage return too.
- **Should a result with no line ending count?** It does now. If a wrapper hides a crash, as `simulator | tee` would, a line that was cut from `=100` to `=10` is scored. Requiring the ending would catch that, but would refuse a simulator that leaves it off.
- **Should the log have a size limit?** It has none, so a simulator that's stuck printing errors can add over 100 MB a second until its deadline, and fill the disk. A log that can't be written is lost without a warning. A limit for each trial would lose that trial's last messages.
- **Should a trial wait when the system refuses a new process?** It's listed as unfinished at once, as is each recipe after it while that lasts. Trying again would save them, but the process library says that such a start may have run.
- **Should names that look alike be refused?** "x" and "x " are two recipes, but their rows can't be told apart. Nor can those of names that differ only in a control character.
- **How is chemical cost worked out?** The spec doesn't say. Here it's dose × bath volume × price, added up over a recipe's steps. Soak time and flush water cost nothing.

## Rules that must always hold
1. No more trials run at once than the limit I gave.
2. A trial that was killed, crashed or reported a malformed result never gets a score or a rank.
3. A score is the cleaned flux divided by the clean-membrane flux. One outside zero to one is rejected, never clipped.
4. A higher recovery always ranks first. Equal recoveries go by lower chemical cost, then by recipe name.
5. A stalled trial is killed at its deadline, before it's written down as unfinished, and doesn't hold up the others. A trial that overran is never scored.
6. Each of my recipes gets one trial, is sent to that trial alone, and is in the report exactly once.

## Other rules that a user would notice
- Ranking uses exact values. The report rounds recovery to 6 places and cost to 4, so two rows that look tied may not be.
- Names are compared by Unicode code point, so "B" comes before "a", and "r10" before "r2".
- Unfinished trials are listed in the plan's order.
- A plan is refused whole for a blank or repeated name, a negative amount, a chemical with no price or an unknown field. A recipe with no steps is allowed, as a control.
- A clean-membrane flux of zero or less is rejected, even if the cleaned flux is negative too.
- A good result doesn't count if the simulator then hangs, crashes or prints another result.
- Processes that a simulator leaves behind get one second to exit. After that they're killed and the trial is unfinished, since they may still have been writing its result.
- A line of over 1 MiB, counting its ending, on a simulator's output makes its result malformed. A number may have 5,000 digits, and an exponent of ±5,000 that's written in at most 5,000 more. These keep one broken simulator from using up the memory of the whole run.
- In the report, a last progress line of over 300 bytes loses its middle. In the log, a simulator's line is cut after 1,000 bytes.
- If open files run out before the limit is reached, the next trial waits for one to end. Any other failure to start leaves the trial unfinished.
- A simulator that survives its kill, as on a dead disk, keeps counting toward the limit. If no place is left, the remaining recipes are listed as unfinished.
- A simulator that prints faster than its lines can be read and logged has to wait, and its deadline keeps running. The other running trials don't wait for it.
- If the process that watches a trial (stet-exec) is itself killed, the trial is listed as crashed. Processes that its simulator started then carry on, and no longer count toward the limit.
- While nothing reads the log, the trials carry on and the log is kept in memory. The report waits until the log has been read, so the two never mix. After Ctrl-C it waits 5 s at most, and the rest of the log is lost.
- If the system won't open standard error a second time, the log is written in the ordinary way, and a reader that pauses then pauses the run.
- While 16 MiB of the log is unread, a simulator's own lines are left out of it, and their number is logged when the trial ends. Starts, kills and outcomes are still kept.
