# Reviews

## 2027-01-08, at e53e7a0 (after `--tries`)
**No bug found.**

### What I tried
- 25,000 drawn motors, each judged against the hidden motor by a checker of my own: the rows, the
  corrections, the wiring, the resistances, the blame, the hookup and the number of tries. They had
  limits from 0.1 to 30 A, sensors up to 180° out, and up to three kinds of damage, in any try. No
  table or hookup was wrong, nothing healthy was blamed, and no correction was over 0.7° out.
- 14,000 more with `--tries 3`, whose brake began to rub or whose plugs got slightly worse. Whenever a
  fresh start would have given a table, they had one by the second try.
- 18 cases of damage at every 0.2 s of the test, with several tries, and the last moments at which
  damage is still caught. The times under "What it can miss" in README.md held.
- Following the "No hookup" advice, both ways, on all 288 wirings. Hookups with sensors 14.9° out, at
  7, 8 and 30 A.
- The given cases, odd and repeated options, a full or closed output, and the slowest run (1.1 s).

### For the owner to decide
An owner could fairly want each of these, but each could hurt a user. The worst comes first.

1. **Another try can turn a refusal into a table for a ruined motor.**
   `--shorted a --shorted b --shorted c --after 2s` gives no table. Add `--tries 2`, and it exits with 0,
   with each winding "ok, 60 mΩ" and "Every sensor and winding passed its tests". The only sign is the
   "Try 1 failed" line. The ticket asks for no comparison when the opening winding test fails. Should a
   table warn, or be refused, after a try that suspected a winding? Three windings that are shorted from
   the start pass too, with no sign at all.
2. **A rise in resistance between tries isn't mentioned, however large.**
   `--corroded a 1000 --corroded b 1000 --corroded c 1000 --after 10s --tries 2` says that try 1 failed as
   "the wheel didn't turn freely", which points to the brake. Then it accepts "ok, 1199 mΩ" for wires
   that it had measured at 200 mΩ. The ticket only refuses a fall. Should a large rise name the plugs?
3. **A chain that's left on shifts every correction, with no warning.** No option does this, so I added
   0.5 N·m of backward drag to a scratch copy of the simulator. Sensors that were in line were printed
   as 4.4° early. One that was 18° late got a hookup "switching up to 13.6° out", though over 15° should
   get none. Only README.md says to take the chain off. Should the report or `--help` say it too?
4. **A part that fails in the last seconds is reported as having passed.** `--stuck-low h2 --after 27s`,
   `--open b --after 27.5s` and `--blocked --after 22s` each exit with 0 and "Every sensor and winding
   passed its tests". The table is right for the motor as it was. Is that enough?
5. **A passing sensor glitch can go unnoticed before the sweeps end.** No option does this either, so I
   used the tests' `Glitch` board, which reads 111 for one tick. The table was accepted if that came in
   the first 7 s, or in the run-up to a later sweep (as at 11 s or 15 s). It's refused at the other
   times that I tried. The table doesn't rest on those readings, but a loose sensor wire could slip by.
   Should the spec's "impossible sensor pattern" cover the whole try?
6. **Passing the current limit ends the tries.** `--pinched --tries 3` makes one try, and doesn't say
   why it made no more. The ticket has no such exception, and NOTES.md already asks about it. It looks
   like the safe choice, and it cost none of the 14,000 motors above a table.
