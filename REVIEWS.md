# Reviews

## 2027-01-07, after the `keep` list
**No bug found.** The gaps below are all as a ticket, README.md or NOTES.md has them, but could hurt a user.

### What was tried
- 20,000 made-up cars of up to seven panels, with many ties, paintless repair, `keep` lists, and parts that are
  panels or disturb each other in a circle. Each was compared with every permitted mix, for the bill, the ties,
  the total loss and the "it's to be kept" line. Shuffling the names in both files changed no verdict.
- The edges of limits and paintless terms, odd numbers, repeated and misspelled fields, and names with control
  characters or in Chinese. Files that were empty, cut short, doubled, swapped or linked, the command's own
  output as a job, and a full disk.
- The library from another project, with a `keep` list. A Shop, a Job and an Estimate survive a trip through JSON.
- Large drawings, which took about 2 seconds at most: 20,000 dents, 500 dents of 200 corners, two of 10,000,
  and an outline of 5,000. Also the time of the search, on some 34,000 cars of 14 to 40 panels.

### For the owner to decide
These are worst first. The shop is examples/shop.json, unless another is given.

1. **The report can hide what keeping a panel costs, even when that writes the car off.** Take a car worth 1,600,
   at 75%, with dents 1 mm deep: two of 200 mm on the left fender, at (100, 300) and (900, 300), and two of
   250 mm on the front bumper, at (200, 200) and (1500, 200). With no list, both are replaced for 1,115.00.
   With `"keep": ["left fender"]`, both are repaired for 1,395.00, which is a total loss. Yet the fender's
   reason is "a repair is allowed, and a replacement would raise the bill to 1,445.00". With 225 mm dents on
   the fender, the report shows a cost of 25.00, and the list really costs 355.00. The ticket does ask for the
   other verdicts to stay unchanged. Should the insurer also be given the bill without the list?
2. **A zone that's drawn as a closed line protects only the line.** Give the left door a `line` zone through
   (100, 100), (300, 100), (300, 300), (100, 300) and (100, 100). A 20 mm dent at (200, 200) is repaired, with
   no warning. Should such a zone be refused, or filled?
3. **A slip in a part's name can still drop safety work.** Spell the part "front bumper" with two spaces in the
   middle, or with a tab or a no-break space at its end, and likewise in the fender's `disturbs`. Replacing
   the bumper then comes to 455.00 and not 730.00, with no refit or calibration of the radar. Should these
   count as look-alike names?
4. **A kept panel can be replaced with no word about the list.** Keep the left door, with a 50 mm dent at
   (200, 460). It's replaced for touching the impact beam. This is the open question in NOTES.md.
5. **The search can take minutes on 25 panels, if their prices tie.** Number the panels, parts and operations
   from 0 to 24, and name the panels p00 to p24. Each panel costs 200 to repair or to replace, and each part
   and operation costs 40. Panel i's repair needs operations i, i + 1, i + 3, i + 7 and i + 12, modulo 25, and
   its replacement disturbs the parts with those numbers. Each has one dent, and no paintless entry. The
   command was stopped after 270 seconds with no answer, where a C loop over every mix finds 6,000.00 in a
   quarter of a second. Built the same way, 20 panels take 7 seconds, and 22 take 16. With varied prices, 25
   take 2 seconds. It isn't counted as a bug, since a real shop is unlikely to have such flat prices, but it's
   far slower than the cars that README.md times. Should there be a time limit?
6. **Light hail can get a panel replaced, with no word about paintless repair.** In examples/hail-shop.json, put
   nine dents in a row on the roof, 40 mm from center to center, each 20 mm across and 1 mm deep with intact
   paint. They merge into a 340 mm piece, which forbids both repairs, so the bill is 2,475.00.
7. **A mistake in a field doesn't say which panel has it.** A depth of 15.04 is refused at `marks.*[0].depth`,
   and a paintless entry with no `prices` at `panels.*.paintless.prices`, with no name and no line.

These were settled by earlier tickets, and still give no warning:
- A zone that's a bow tie with a corner where it twists lets a dent at (120, 200) be repaired (see README.md).
- A dent that's drawn as a closed line around the whole radar window is repaired.
- A bent tear of 140 mm on the bumper, drawn as a thin polygon, counts as 99 mm and is repaired.
- A 20 mm tear on the door that's entered twice counts as 40 mm, and the door is replaced.
