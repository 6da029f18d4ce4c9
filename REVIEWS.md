# Reviews
Each section describes the code as it was then. A later ticket settled gaps 1, 2 and 4 of the first review, and
gaps 2 and 3 of the second.

## 2027-01-07, after the `keep` list
**No bug found.** The gaps below are all as a ticket, README.md or NOTES.md has them, but could hurt a user.

### What was tried
- 20,000 made-up cars of up to seven panels, with many ties, paintless repair, `keep` lists, and parts that are
  panels or disturb each other in a circle. Each was compared with every permitted mix, for the bill, the ties,
  the total loss and the "it's to be kept" line. Shuffling the names in both files changed no verdict.
- The edges of limits and paintless terms, odd numbers, repeated and misspelled fields, and names with control
  characters or in Chinese. Files that were empty, cut short, doubled, swapped or linked, the command's own
  output as a job, and a full disk.
- The library from another project, with a `keep` list. A Shop, a Job and an Estimate survive a trip through JSON.
- Large drawings, which took about 2 seconds at most: 20,000 dents, 500 dents of 200 corners, two of 10,000,
  and an outline of 5,000. Also the time of the search, on some 34,000 cars of 14 to 40 panels.

### For the owner to decide
These are worst first. The shop is examples/shop.json, unless another is given.

1. **The report can hide what keeping a panel costs, even when that writes the car off.** Take a car worth 1,600,
   at 75%, with dents 1 mm deep: two of 200 mm on the left fender, at (100, 300) and (900, 300), and two of
   250 mm on the front bumper, at (200, 200) and (1500, 200). With no list, both are replaced for 1,115.00.
   With `"keep": ["left fender"]`, both are repaired for 1,395.00, which is a total loss. Yet the fender's
   reason is "a repair is allowed, and a replacement would raise the bill to 1,445.00". With 225 mm dents on
   the fender, the report shows a cost of 25.00, and the list really costs 355.00. The ticket does ask for the
   other verdicts to stay unchanged. Should the insurer also be given the bill without the list?
2. **A zone that's drawn as a closed line protects only the line.** Give the left door a `line` zone through
   (100, 100), (300, 100), (300, 300), (100, 300) and (100, 100). A 20 mm dent at (200, 200) is repaired, with
   no warning. Should such a zone be refused, or filled?
3. **A slip in a part's name can still drop safety work.** Spell the part "front bumper" with two spaces in the
   middle, or with a tab or a no-break space at its end, and likewise in the fender's `disturbs`. Replacing
   the bumper then comes to 455.00 and not 730.00, with no refit or calibration of the radar. Should these
   count as look-alike names?
4. **A kept panel can be replaced with no word about the list.** Keep the left door, with a 50 mm dent at
   (200, 460). It's replaced for touching the impact beam. This is the open question in NOTES.md.
5. **The search can take minutes on 25 panels, if their prices tie.** Number the panels, parts and operations
   from 0 to 24, and name the panels p00 to p24. Each panel costs 200 to repair or to replace, and each part
   and operation costs 40. Panel i's repair needs operations i, i + 1, i + 3, i + 7 and i + 12, modulo 25, and
   its replacement disturbs the parts with those numbers. Each has one dent, and no paintless entry. The
   command was stopped after 270 seconds with no answer, where a C loop over every mix finds 6,000.00 in a
   quarter of a second. Built the same way, 20 panels take 7 seconds, and 22 take 16. With varied prices, 25
   take 2 seconds. It isn't counted as a bug, since a real shop is unlikely to have such flat prices, but it's
   far slower than the cars that README.md times. Should there be a time limit?
6. **Light hail can get a panel replaced, with no word about paintless repair.** In examples/hail-shop.json, put
   nine dents in a row on the roof, 40 mm from center to center, each 20 mm across and 1 mm deep with intact
   paint. They merge into a 340 mm piece, which forbids both repairs, so the bill is 2,475.00.
7. **A mistake in a field doesn't say which panel has it.** A depth of 15.04 is refused at `marks.*[0].depth`,
   and a paintless entry with no `prices` at `panels.*.paintless.prices`, with no name and no line.

These were settled by earlier tickets, and still give no warning:
- A zone that's a bow tie with a corner where it twists lets a dent at (120, 200) be repaired (see README.md).
- A dent that's drawn as a closed line around the whole radar window is repaired.
- A bent tear of 140 mm on the bumper, drawn as a thin polygon, counts as 99 mm and is repaired.
- A 20 mm tear on the door that's entered twice counts as 40 mm, and the door is replaced.

## 2027-01-07, a second look at the same code
**No bug found.** This review looked where the one above didn't, and doesn't repeat its gaps.

### What was tried
- Every line of the report, on 20,000 made-up cars, against a separate model in Python. They had marks and zones
  of every shape on a coarse grid, where edges often just touch, out to the largest coordinates. That covered
  merging, measuring, the order of the reasons, the first paintless failure, who each charge is for, odd cents
  and the threshold. The 24 given cases match too.
- JSON that could be misread: two shapes in one mark, a point with three numbers, nulls, huge exponents, and a
  name that's repeated through an escape, or 5,000 zones later. Also a byte order mark, UTF-16, Latin-1, a
  slow pipe, and mistakes on the command line.
- The largest and smallest amounts, a job with no marks, and 20,000 parts that disturb each other in a circle.
- The search, on 3,000 cars of 32 panels that share work as a real car's might, with pillars, glass and blending.
  None took over 0.02 seconds. Of 500 cars with 20 panels, 200 round dents on each and much shared work, the
  slowest took 0.7.

### For the owner to decide
These all follow README.md or NOTES.md, and give no warning. They're worst first. The shop is examples/shop.json,
unless another is given, and marks are 1 mm deep, unless a depth is given.

1. **A panel's `disturbs` is ignored when it comes off for a neighbor, which can drop safety work.** Move
   `"disturbs": ["radar"]` from the part "front bumper" to the panel of that name. Replacing the bumper still
   comes to 730.00, so the shop's file looks right. Now take a car worth 1,000, at 75%, with a 50 mm dent,
   20 mm deep, at (500, 250) on the left fender. The bumper comes off, but the radar isn't refitted or
   calibrated. The bill is 570.00, where the sample shop gives 845.00 and a total loss. A shop may mean that, for
   a part that's only moved to a new panel. Should README.md warn of the difference?
2. **A share that's written as a fraction writes the car off.** With `"total_loss_percent": 0.75` on a car worth
   2,000, a 50 mm dent at (200, 200) on the left door is a total loss: 210.00 against 15.00. A
   `vehicle_value` of `2.000`, as two thousand is written in some countries, is read as 2.00, with the same
   result. The report shows the threshold, but neither number. Should it show them?
3. **Two tiny tears in one dent count as one long tear.** On the left door, draw a 200 mm dent at (300, 200), and
   3 mm tears from (220, 200) to (223, 200) and from (377, 200) to (380, 200). The report says "torn for 160 mm",
   though 6 mm is torn, and the door is replaced for 825.00. With just the first tear, it's repaired for 435.00.
   Should the gap between two tears count when it's more than `merge_within`?
4. **A part with a shorter name isn't its panel.** Call the part "bumper", there and in the fender's `disturbs`.
   examples/job.json is then charged 110.00 to refit the bumper that it replaces, and comes to 1,667.50.
   Replacing the bumper alone leaves out the radar. Unlike gap 3 of the first review, no rule about spelling
   would catch this. Should a part have to say which panel it is?
5. **An operation with an accent in its name can be charged twice.** Define "Ölwechsel" and "ölwechsel" at 75 each,
   as the `repair_needs` of the hood and of the left door. Repairing both panels charges both. So it does with
   two spellings of "apprêt", with U+00EA and with e and U+0302, and then the two names on the bill look just the
   same. Should look-alike names go beyond A to Z?
6. **Finely traced hail misses the paintless ticket's two seconds.** Take 20 copies of the roof in
   examples/hail-shop.json, each with 200 dents of 28 mm, in rows of 15 and 40 mm from center to center. They
   take 0.01 seconds as circles, 3 as polygons of 64 corners, and 13 with 128 corners. At 80 mm apart, all take
   under 0.3. Was that target meant for traced dents too?

NOTES.md has these as rules, and this is what they come to:
- A zone that's traced once each way protects only its edge. On the left door, go through (100, 100), (300, 100),
  (300, 300), (100, 300), (100, 100), (100, 300), (300, 300) and (300, 100). A 20 mm dent at (200, 200) is repaired.
- A crease on that door through (100, 100), (240, 100), (240, 240) and (100, 240) is 420 mm long. It counts as
  198 mm, against a limit of 200, and is repaired.
- With no limit on area, only cost gets a crumpled panel replaced, and `keep` overrides that. The door in
  examples/hail-shop.json, with 15 dents of 200 mm, 15 mm deep and 26 mm apart, is kept and repaired for 5,475.00.
