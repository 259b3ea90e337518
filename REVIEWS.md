# Reviews

## 2027-01-08, at e53e7a0 (after `--tries`)
**No bug found.**

### What I tried
- 25,000 drawn motors, each judged against the hidden motor by a checker of my own: the rows, the
  corrections, the wiring, the resistances, the blame, the hookup and the number of tries. They had
  limits from 0.1 to 30 A, sensors up to 180° out, and up to three kinds of damage, in any try. No
  table or hookup was wrong, nothing healthy was blamed, and no correction was over 0.7° out.
- 14,000 more with `--tries 3`, whose brake began to rub or whose plugs got slightly worse. Whenever a
  fresh start would have given a table, they had one by the second try.
- 18 cases of damage at every 0.2 s of the test, with several tries, and the last moments at which
  damage is still caught. The times under "What it can miss" in README.md held.
- Following the "No hookup" advice, both ways, on all 288 wirings. Hookups with sensors 14.9° out, at
  7, 8 and 30 A.
- The given cases, odd and repeated options, a full or closed output, and the slowest run (1.1 s).

### For the owner to decide
An owner could fairly want each of these, but each could hurt a user. The worst comes first.

1. **Another try can turn a refusal into a table for a ruined motor.**
   `--shorted a --shorted b --shorted c --after 2s` gives no table. Add `--tries 2`, and it exits with 0,
   with each winding "ok, 60 mΩ" and "Every sensor and winding passed its tests". The only sign is the
   "Try 1 failed" line. The ticket asks for no comparison when the opening winding test fails. Should a
   table warn, or be refused, after a try that suspected a winding? Three windings that are shorted from
   the start pass too, with no sign at all.
2. **A rise in resistance between tries isn't mentioned, however large.**
   `--corroded a 1000 --corroded b 1000 --corroded c 1000 --after 10s --tries 2` says that try 1 failed as
   "the wheel didn't turn freely", which points to the brake. Then it accepts "ok, 1199 mΩ" for wires
   that it had measured at 200 mΩ. The ticket only refuses a fall. Should a large rise name the plugs?
3. **A chain that's left on shifts every correction, with no warning.** No option does this, so I added
   0.5 N·m of backward drag to a scratch copy of the simulator. Sensors that were in line were printed
   as 4.4° early. One that was 18° late got a hookup "switching up to 13.6° out", though over 15° should
   get none. Only README.md says to take the chain off. Should the report or `--help` say it too?
4. **A part that fails in the last seconds is reported as having passed.** `--stuck-low h2 --after 27s`,
   `--open b --after 27.5s` and `--blocked --after 22s` each exit with 0 and "Every sensor and winding
   passed its tests". The table is right for the motor as it was. Is that enough?
5. **A passing sensor glitch can go unnoticed before the sweeps end.** No option does this either, so I
   used the tests' `Glitch` board, which reads 111 for one tick. The table was accepted if that came in
   the first 7 s, or in the run-up to a later sweep (as at 11 s or 15 s). It's refused at the other
   times that I tried. The table doesn't rest on those readings, but a loose sensor wire could slip by.
   Should the spec's "impossible sensor pattern" cover the whole try?
6. **Passing the current limit ends the tries.** `--pinched --tries 3` makes one try, and doesn't say
   why it made no more. The ticket has no such exception, and NOTES.md already asks about it. It looks
   like the safe choice, and it cost none of the 14,000 motors above a table.

## 2027-01-08, at d4d0b22 (refusals, and the gaps that weren't tried above)
**No bug found.** The code is the same as in the review above, and its six questions still stand.

### What I tried
- 48,000 drawn motors, judging each refusal's lines against the hidden motor, and each table's wiring and
  corrections. They had several faults at once, healthy sensors at the same angle, brakes that the
  field can barely overcome, sensors near the 45° and 5° bounds, and plugs near the 80% one. No working
  part or clean plug was named, no correction was over 0.7° out, and nothing crashed.
- The figures in NOTES.md. One fault never took the current past a limit of 7.5 or 8 A. Corrections of
  12° to 15° never surged at 7 to 8 A. One figure is a little off: a sensor that's 40° *early* also
  needs over 2.5 A. `--late h1 -40 --limit 2.5` says that the wheel didn't turn freely, and 2.6 A passes.
- 1,728 pairs of plugs that corrode during the opening winding test, with `--tries 3`. The false first
  measurement never caused a later try to be refused.
- Odd numbers, times and controller rows, such as `nan`, `1e308`, `7,5` and bytes that aren't UTF-8.
- A scratch copy with only the simulator and its options changed, for other motors, milder shorts,
  cogging, plugs that recover, and a wheel that starts at any angle. The last made no difference.

### For the owner to decide
The worst comes first. No option gives 1 to 4, so those were seen only in the scratch copy.

1. **A mild short passes, and shifts the corrections.** With 18% of winding A's turns shorted, it's
   "ok, 164 mΩ", and sensors that are in line are printed as 3.2° out. With H1 18° late, that motor gets
   a hookup "switching up to 14.1° out". A corroded plug on the same wire hides more: 40% shorted with
   60 mΩ added is "ok, 180 mΩ", with corrections 7.0° out. Each ends with "Every sensor and winding passed
   its tests". The 80% rule allows this, but README.md doesn't name it. Should slightly uneven
   resistances also be checked for a short?
2. **A plug that's worse only during the sweeps can put the corrections far out.** README.md names this
   gap for a plug that's "slightly worse", but a large change passes too. With 30 mΩ more on A from 4.6 s
   to 19.5 s, the table is accepted 2.4° out, and with 200 mΩ it's 10.8° out. Rule 7 says never over 1°.
   Should the windings also be measured between the sweeps, or should the rule make this exception?
3. **A healthy wheel that's heavier or runs more freely is taken for a short circuit.** With 2.7 times the
   inertia, or a third of the bearing friction, the report is "the current passed the limit" and "Look
   for a short circuit", and that ends the tries. Both get a table if the wheel may coast for 10 s in
   place of 3. Should the test wait until the roller says that the wheel has stopped?
4. **Cogging shrinks the corrections, with no warning.** With 0.2 N·m of it, a sensor that's 10° late is
   printed as 8.7° late, and with 0.5 N·m as 7.0°. One that's 16° late gets no table, as the sweeps
   disagree. README.md only says that the simulator has no cogging. Real hub motors have some, so should
   it be simulated before this goes on a real stand?
5. **A dirty plug can be reported as "a sensor or a winding failed one test, but not the next".**
   `--corroded b 46 --after 2s` says so, though every sensor and winding works. No part is named, and
   the next line suggests a bad contact, so I didn't count it against rule 6. But `--tries 2` drops that
   line, and prints this one above an accepted table. Should the message say "a contact" as well?
6. **A badly corroded plug is called ok when there's no better wire to compare it with.**
   `--shorted a --corroded b 1000 --corroded c 1000` prints "ok, 1199 mΩ" for B and C, and
   `--shorted a --shorted b --corroded c 1000` prints "ok, 1200 mΩ" for C. That follows NOTES.md, and
   there's no table either way. Should such a wire be printed as not judged?
