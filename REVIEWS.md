# Reviews

## 2027-01-09, at 0181637

I drove the built page in Chromium. I tried the edges of the limits, voltage changes, corrections of
names (chained, merged and after repairs), 21 pairs of odd names, both ways of pasting, double clicks,
two tabs (also with one frozen, and after Back), failed saves, files that were cut short, repeated or
had gone another way, deleting and restoring, and the print layout. With 400 wires and 200 repairs, no
step took over 2.5 s. I saw no proved rule broken. I didn't look at a PDF's pages, or try another browser.

Unless it says otherwise, each case has wires 1, 2 and 3 from A1 to B1, A2 to B2 and A3 to B3, with
500 m at 20 Ω/km. A good result is the wire's own terminal, 10 Ω, `>999` and `>999`.

### Bugs, worst first

**1. Ditto marks pasted into the schedule's grid swallow a wire.**

- Input: in Setup, click wire 1's Wire cell, and paste these rows with Ctrl+V. The columns are
  separated by tabs, as a spreadsheet copies them.

      1	A1	C1	Lamp
      2	A2	C2	"
      3	A3	C3	"
      4	A4	C4	Bell

- Right: it's refused, as five plain rows are ("Nothing was pasted, since it doesn't fit here"). With
  just the first three rows, all three wires change. README.md says that if stray quotes would make a
  row part of the wire above it, each line is read by itself. **Paste from a spreadsheet** does that.
- Seen: "Changed 8 cells", and no warning. The schedule has wires 1, 2 and 4, and wire 2's circuit is
  `3 A3 C3`. After good results for those, it's Certified with "3 of 3 wires passed", and wire 3 was
  never tested. With just the first three rows, wire 3 keeps B3.
- The same goes for one column. With four wires, paste `Lamp`, `"`, `"` and `Bell`, a line each, into
  wire 1's Circuit. The signed certificate gives Bell to wire 3, and no circuit to wires 2 and 4.

**2. A file with the same log and newer details silently becomes a second cable.**

- Input: record three good results, and download the cable. In another browser, open it, set
  Instruments to "Megger 4471" and download it. Open that file in the first browser.
- Right: one cable, with a notice that quotes any detail that was dropped. README.md keeps a file as a
  second cable if the logs have gone different ways, the name has changed or testing hadn't begun, and
  none of those is so.
- Seen: the list has two rows of "SC-1, 3 of 3 passed". There's no notice, and neither cable warns of the
  other. The first can be signed with no instruments.

**3. A range of wires can take in one that isn't meant.**

- Input: five wires labeled 1, 2, 2a, 3 and 4, in that order, all good. Ben repairs 1, 2, 3 and 4.
- Right: "wires 1, 2, 3 and 4", since in this schedule "1 to 4" reads as including 2a.
- Seen: the certificate says "Repaired wires 1 to 4" and "Reopened wires 1 to 4", and the diagnosis says
  "Retest wires 1 to 4". Wire 2a wasn't repaired, and rightly keeps its pass from before.

**4. A correction of a doubled space shows the same spelling twice.**

- Input: record a result as `Ana  Ruiz`, with two spaces, and correct that to `Ana Ruiz`.
- Right: the certificate shows both spellings, as the ticket requires.
- Seen: the certificate says `From “Ana Ruiz” to “Ana Ruiz”.`

### For the owner to decide

I saw each of these. README.md's limits name the first six.

1. **Should a cable be open in only one tab?** Tab 1's save fails (I made the browser refuse it). Tab 2
   records wire 2 as broken. Tab 1 can then save again, and signs. After a reload, tab 2 shows
   Certified with "0 failed tests", and the fault is gone from the log.
2. **Should a refused correction reopen the wire?** "Ben Okafro" repairs wire 2, and "Ben Okafor" ticks the
   box and retests it. Correcting the name is refused as a self-check, but nothing records that. Ben then
   signs a certificate which says that each wire was tested "by someone who didn't repair it".
3. **Should people be picked from a list?** Ben Okafor isn't barred by a repair by "Ben and Cy", nor is
   "Mr Okafor" by Ben Okafor's, nor "Ben Okafor (tester)" by that of "Ben Okafor (fitter)". Only the box
   stands in the way. An older record in which Ben verified and signed for Benjamin's repair opens as Certified.
4. **Should a cable that's behind another copy print as Certified?** It does, without the warning, when the
   other copy has since found a broken wire.
5. **Should a correction into another person's name ask first?** "Cy Tran" corrected to "Ana Riuz" and back
   gives Cy all of Ana's results. It's an easy slip: once Right spelling has a name that's in the log, a
   list of everyone else covers Corrected by, and a click there replaces the name with one of theirs.
6. **Are the smaller limits acceptable?** A hold ends when the stray is retested as `none`. A heading of
   `Core, Case 4, Case 5` becomes a wire. A reload drops readings that weren't recorded.
7. **Should a corrected spelling count as the same person from then on?** "Ben Okafro" tests wire 1, and is
   corrected to "Ben Okafor". Ben Okafor repairs wire 2. "Ben Okafro" can then tick the box, retest it and
   sign, on a certificate that itself lists that correction.
8. **Should `B1/2` or `1-2` be refused in "Comes out at"?** Someone who means B1 and B2 gets one terminal on
   a row that the schedule doesn't have. Wire 1 fails as "on the wrong terminal" and not as touching, so
   wire 2 isn't held or reopened. It's certified on its pass from before the repair.
9. **Should the grid change or drop an entry without saying so?** Terminals pasted as `11` and `21` become A11
   and B21. A far terminal that's being edited to `9A` goes back to B1 at **Start testing**.
10. **Should the certificate name its time zone?** One signature shows as Jan 3, 10:20 AM in Los Angeles, and as
    Jan 4, 3:20 AM in Tokyo.

## 2027-01-09, at f2ca744

A second look at the same code, in Chromium, where the review above didn't go. I tried PDFs of the
certificate (A4, dark mode, long names and 54 pages), a phone's screen with touch, limits typed with
commas and points in English and German, removing wires during an edit, the repair's list of wires,
faults at the near end, terminals with no row, revising a schedule, odd text through a download, Back
during a deletion, and a reload straight after recording. I also opened 130 cables with random faults and
shared terminals, and saw no panic. With 300 saved cables of 48 wires, the list opened in under a second.
I saw no claim broken. I didn't try another browser or a real phone, or repeat the cases above.

The cable and a good result are as above, with wire N from AN to BN unless it says otherwise.

### Bugs, worst first

**1. A wire that's found on a terminal with no row is recorded on its own terminal, and passes.**

- Input: paste the schedule `1, A1, 1`, `2, A2, 2` and `3, A3, E1`, a line each. Wires 1 and 2 are good.
  Wire 3 comes out at terminal 1, with wire 1, so enter `1` in "Comes out at", with good readings.
- Right: wire 3 fails and wire 1 is held, or the form asks which terminal is meant. SPEC.md accepts no
  terminal for two wires. README.md puts a bare number on the wire's own row, but `1` is this schedule's
  own name for another terminal, and there's no other way to type it.
- Seen: "These readings pass." The signed certificate has "3 of 3 wires passed, with 0 failed tests",
  and says that wire 3 was found "at E1".

**2. Removing a wire during an unfinished edit makes that edit overwrite another wire.**

- Input: in Setup, with four wires, tick wire 2. Click its far terminal and type `C`, which isn't yet a
  terminal. Press **Remove 1 wire**. The edit is still open, so click it, add `9` and press Enter.
- Right: the edit goes with its wire, which leaves wires 1, 3 and 4 as they were.
- Seen: the open edit moves to wire 3's row. After Enter, the schedule has wires 1, 2 (A2 to C9) and 4.
  Wire 3 is gone, with no warning. If wire 1 is the one that's ticked, wire 3 is lost too, and the page
  says only that there are two wires called 2, on one near terminal.
- Ticks slip in the same way. Tick wire 3, and remove wire 1 in another tab. The tick moves to wire 4,
  and **Remove 1 wire** removes that.

**3. Typing a wire that's already in a repair adds a different wire.**

- Input: with 12 wires, wire 1 is broken and the rest are good. Press **Repair** on its card, which starts
  with wire 1 chosen. Give a name, and in "Wires worked on" type `1` and Enter. Record the repair.
- Right: the repair is of wire 1 alone, the only wire that was named.
- Seen: Enter adds wire 10. The dialog shows that, but a second Enter records it. The certificate then says
  "Repaired wires 1 and 10" for good, and wire 10 loses its pass.

**4. A whole row that's shifted at the near end isn't recognized.**

- Input: six wires go from A1 to A6 to B1, B2, C1, C2, D1 and D2. All of row A has been landed one terminal
  too high. So feeding A1 to A6 in turn gives `none`, B1, B2, C1, C2 and D1.
- Right: row A is shifted by one terminal. SPEC.md asks for whole rows, and README.md says that "a whole row
  that has moved one terminal along" is always called that. Neither limits it to the far end, as the claim does.
- Seen: six unrelated cards, with "Wire 1 is broken" and five of "on the wrong terminal". With four wires to
  B1 to B4, the same slip is called "Part of row B is shifted", which names the wrong end. No wire passes.

**5. A file from before testing began becomes a second cable, though testing has begun here.**

- Input: set up a cable and download it. Record wire 1, and then open that file in the same browser.
- Right: "This browser already has everything in that file", as for any other older file. None of README.md's
  three reasons for a second cable applies.
- Seen: a second SC-1 opens with nothing tested, under the warning about another copy. If wire 2 is
  recorded there, the list has two rows of "SC-1, 1 of 3 passed", whose logs can't be joined.

### For the owner to decide

I saw each of these. They're numbered on from the ten above.

11. **Should a revised schedule carry the cable's faults and repairers with it?** Wire 2 is broken, and Ben
    repairs it. The schedule lacks a wire, so it's copied to a new cable as README.md says, and named SC-1
    again. Ben tests every wire and signs, with no box or warning. The certificate has "0 failed tests and
    0 repairs", and says that each wire was tested "by someone who didn't repair it".
12. **Should a broken wire be able to pass on a note alone?** Ben finds wire 1 broken, retests it with the
    note "Remade the joint", and signs. The certificate shows the fault and the note, but has "0 repairs"
    and the same sentence about who tested it.
13. **Should a higher voltage always clear typed insulation?** With no insulation recorded yet, type `>999`
    twice at 500 V, and correct the voltage to 1000 with the note "Requirement changed". The readings stay
    in the form, and one click records them, for a certificate that says 1000 V.
14. **Should a leak between wires reopen the other wire?** In a cable of two wires, wire 2 passes, and wire 1
    then reads 0 MΩ to other wires. Wire 2 stays Pass through wire 1's repair, and is certified on its old reading.
15. **Should a change to the details be logged?** After three good results, anyone can rename SC-1 to SC-2
    and change its instruments, without giving a name. It's then certified as SC-2, with no trace of that.
16. **Should each printed page name its cable?** Unless the browser adds its own header, the later pages of
    results and faults have no cable name or page number. A terminal can also break across lines, as `TB2-`
    and `10`.
17. **Should the form keep its place?** Skip to wire 4 and record it, so that the form shows wire 5. After
    a look at History, it's back on wire 1.
