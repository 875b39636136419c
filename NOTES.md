# Notes

## Open questions
- **Does progress put off the deadline?** The spec kills trials "that stall past their deadline". Here the deadline is a fixed time from the trial's own start, and progress doesn't move it, so a simulator that prints forever still ends. The price is that a slow but healthy trial is killed too.
- **What does the real simulator read and print?** The spec gives no format, so README.md defines one. A simulator that speaks another needs a wrapper script.
- **How is chemical cost worked out?** The spec doesn't say. Here it's dose × bath volume × price, added up over a recipe's steps. Soak time and flush water cost nothing.

## Rules that must always hold
1. No more trials run at once than the limit I gave.
2. A trial that was killed, crashed or reported a malformed result never gets a score or a rank.
3. A score is the cleaned flux divided by the clean-membrane flux. One outside zero to one is rejected, never clipped.
4. A higher recovery always ranks first. Equal recoveries go by lower chemical cost, then by recipe name.
5. A stalled trial is killed at its deadline, before it's written down as unfinished, and doesn't hold up the others.
6. Each of my recipes gets one trial, is sent to that trial alone, and is in the report exactly once.
