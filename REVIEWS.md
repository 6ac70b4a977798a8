# Reviews

## 2027-01-09, at 0181637

I drove the built page in Chromium. I tried the edges of the limits, voltage changes, corrections of
names (chained, merged and after repairs), 21 pairs of odd names, both ways of pasting, double clicks,
two tabs (also with one frozen, and after Back), failed saves, files that were cut short, repeated or
had gone another way, deleting and restoring, and the print layout. With 400 wires and 200 repairs, no
step took over 2.5 s. I saw no proved rule broken. I didn't look at a PDF's pages, or try another browser.

Unless it says otherwise, each case has wires 1, 2 and 3 from A1 to B1, A2 to B2 and A3 to B3, with
500 m at 20 Ω/km. A good result is the wire's own terminal, 10 Ω, `>999` and `>999`.

### Bugs, worst first

**1. Ditto marks pasted into the schedule's grid swallow a wire.**

- Input: in Setup, click wire 1's Wire cell, and paste these rows with Ctrl+V. The columns are
  separated by tabs, as a spreadsheet copies them.

      1	A1	C1	Lamp
      2	A2	C2	"
      3	A3	C3	"
      4	A4	C4	Bell

- Right: it's refused, as five plain rows are ("Nothing was pasted, since it doesn't fit here"). With
  just the first three rows, all three wires change. README.md says that if stray quotes would make a
  row part of the wire above it, each line is read by itself. **Paste from a spreadsheet** does that.
- Seen: "Changed 8 cells", and no warning. The schedule has wires 1, 2 and 4, and wire 2's circuit is
  `3 A3 C3`. After good results for those, it's Certified with "3 of 3 wires passed", and wire 3 was
  never tested. With just the first three rows, wire 3 keeps B3.
- The same goes for one column. With four wires, paste `Lamp`, `"`, `"` and `Bell`, a line each, into
  wire 1's Circuit. The signed certificate gives Bell to wire 3, and no circuit to wires 2 and 4.

**2. A file with the same log and newer details silently becomes a second cable.**

- Input: record three good results, and download the cable. In another browser, open it, set
  Instruments to "Megger 4471" and download it. Open that file in the first browser.
- Right: one cable, with a notice that quotes any detail that was dropped. README.md keeps a file as a
  second cable if the logs have gone different ways, the name has changed or testing hadn't begun, and
  none of those is so.
- Seen: the list has two rows of "SC-1, 3 of 3 passed". There's no notice, and neither cable warns of the
  other. The first can be signed with no instruments.

**3. A range of wires can take in one that isn't meant.**

- Input: five wires labeled 1, 2, 2a, 3 and 4, in that order, all good. Ben repairs 1, 2, 3 and 4.
- Right: "wires 1, 2, 3 and 4", since in this schedule "1 to 4" reads as including 2a.
- Seen: the certificate says "Repaired wires 1 to 4" and "Reopened wires 1 to 4", and the diagnosis says
  "Retest wires 1 to 4". Wire 2a wasn't repaired, and rightly keeps its pass from before.

**4. A correction of a doubled space shows the same spelling twice.**

- Input: record a result as `Ana  Ruiz`, with two spaces, and correct that to `Ana Ruiz`.
- Right: the certificate shows both spellings, as the ticket requires.
- Seen: the certificate says `From “Ana Ruiz” to “Ana Ruiz”.`

### For the owner to decide

I saw each of these. README.md's limits name the first six.

1. **Should a cable be open in only one tab?** Tab 1's save fails (I made the browser refuse it). Tab 2
   records wire 2 as broken. Tab 1 can then save again, and signs. After a reload, tab 2 shows
   Certified with "0 failed tests", and the fault is gone from the log.
2. **Should a refused correction reopen the wire?** "Ben Okafro" repairs wire 2, and "Ben Okafor" ticks the
   box and retests it. Correcting the name is refused as a self-check, but nothing records that. Ben then
   signs a certificate which says that each wire was tested "by someone who didn't repair it".
3. **Should people be picked from a list?** Ben Okafor isn't barred by a repair by "Ben and Cy", nor is
   "Mr Okafor" by Ben Okafor's, nor "Ben Okafor (tester)" by that of "Ben Okafor (fitter)". Only the box
   stands in the way. An older record in which Ben verified and signed for Benjamin's repair opens as Certified.
4. **Should a cable that's behind another copy print as Certified?** It does, without the warning, when the
   other copy has since found a broken wire.
5. **Should a correction into another person's name ask first?** "Cy Tran" corrected to "Ana Riuz" and back
   gives Cy all of Ana's results. It's an easy slip: once Right spelling has a name that's in the log, a
   list of everyone else covers Corrected by, and a click there replaces the name with one of theirs.
6. **Are the smaller limits acceptable?** A hold ends when the stray is retested as `none`. A heading of
   `Core, Case 4, Case 5` becomes a wire. A reload drops readings that weren't recorded.
7. **Should a corrected spelling count as the same person from then on?** "Ben Okafro" tests wire 1, and is
   corrected to "Ben Okafor". Ben Okafor repairs wire 2. "Ben Okafro" can then tick the box, retest it and
   sign, on a certificate that itself lists that correction.
8. **Should `B1/2` or `1-2` be refused in "Comes out at"?** Someone who means B1 and B2 gets one terminal on
   a row that the schedule doesn't have. Wire 1 fails as "on the wrong terminal" and not as touching, so
   wire 2 isn't held or reopened. It's certified on its pass from before the repair.
9. **Should the grid change or drop an entry without saying so?** Terminals pasted as `11` and `21` become A11
   and B21. A far terminal that's being edited to `9A` goes back to B1 at **Start testing**.
10. **Should the certificate name its time zone?** One signature shows as Jan 3, 10:20 AM in Los Angeles, and as
    Jan 4, 3:20 AM in Tokyo.
