# Reviews

## 8 January 2027, at 152f32a

I found five bugs, none of them in the sums, the shares or the refusals.

**What I tried.** I read all the rules and views, and pasted about 120 awkward lines and 150,000 random ones, none of which panicked. I took 500 random weeks through 100 steps each, with percentages, splits, parts and closings, and the proved sums held. In the page, I tried double clicks, odd cut names, Undo in a dialog, two tabs, closing and deleting a week and getting it back, a save cut short, and a full store of 601 past weeks. I also tried 1,000 trays on 40 pieces, and printing to PDF in dark mode and over several pages.

### Bugs, worst first

Each starts a week of my own, with the standard table. For the first three, the paste preview shows the wrong reading, with no warning.

1. **Packs that are sized in kg with decimals count as one pack.**
   - Input: the docket is "Chuck 10kg", and the sheet is "Braising steak 7.900" and "Mince 4 packs 0.5kg each". Confirm both, and enter 0 for bone and fat.
   - Right: the mince is 2.000 kg and 0.100 is missing, since the line says "each". Or else it stays in the box, as "Mince 4 packs 500g each" does.
   - Seen: the mince is 0.500 kg, Missing is 1.600, and the finding is "All of it is in one chuck". "Mince 4 packs of 0.5kg" and "4 x Mince 0.5kg" are 0.500 too, "Mince 4 bags x 2.5kg" is 2.500, and "Mince 2 x 4 x 0.5kg" is 2.000.
2. **An ordinary word turns a correctly spelled cut into another, and beef into rusk.**
   - Input: Burgers are at 80%. The docket is "Short rib 6kg", and the sheet is "Skirt for pasties 2.000" and "Short ribs 3.900". Confirm the 2 sure matches, and enter 0 for bone and fat.
   - Right: the tray is Skirt, as "Skirt for pies" is, and 0.100 is missing. Or else it's left to choose. Nothing on the line is misspelled, and README.md says that extra words are passed over.
   - Seen: it's Burgers, "Rusk and water" is 0.400, Missing is 0.500, and the finding is "All of it is in one short rib". Likewise "Chunky sirloin steaks" are Diced beef, "Rump steak hung since Monday" is Mince, and "Rump steak for Burgess" is Burgers.
3. **A price is taken for the weight when the weight's unit is unknown.**
   - Input: "Rump 6.42k 11.80" on the docket, or "Skirt 620grs 8.50" on the sheet.
   - Right: 6.420 kg and 0.620 kg, or else they stay in the box, as "Rump 6.42 11.80" does. Each line states its weight.
   - Seen: 11.800 kg and 8.500 kg.
4. **The sharing dialog goes by old figures once another tab has changed a piece.**
   - Input: the docket is "Chuck 12kg" and "Brisket 4kg", and the sheet is "Mince 2.000". Press "Share…". In a second tab, reweigh A to 4 kg. In the first, press "Split by size of piece", and save.
   - Right: shares of 1.000 each, leaving 3.000 each, or else the dialog closes. README.md says that a split goes by each piece's weight, and that the dialog shows what each ticket will.
   - Seen: shares of 1.500 and 0.500 are saved. The dialog gives A 10.500 unexplained, and its ticket then has 2.500.
5. **Undo stops after 200 changes.**
   - Input: on the sample, enter 1g, 2g and so on to 205g as B's fat, and then press Undo until it's off.
   - Right: B's fat is 0.540 again. README.md says that every change can be undone until a reload, and gives no limit.
   - Seen: it stops at 0.005.

### For the owner to decide

I tried each of these. They follow README.md or fall in a gap that it names, but could hurt.

- **Meat that hangs a second week has to be marked again.** Carry a fillet as "Not cut yet", leave it alone, and close the next week. The question says "Nothing is in the cold room", and the fillet isn't carried.
- **A wrong carried weight can't be put right after a reload.** A fillet that's typed as 0.297 for 2.970 stays at 0.297.
- **One damaged save takes all the past weeks out of reach.** With the last character cut off, the page shows the sample, and its warning mentions only one week. After "Start my own week", the warning goes and Past weeks is empty. The old text is still in the browser, but the page can't get it back.
- **When storage is full, adding a paste can lose it.** The page does say that it couldn't save. But the box is saved as empty, so after a reload the lines are in neither the box nor the week.
- **Meat that's still hanging raises the allowance.** With 62 kg of a 70 kg hindquarter in the cold room, losing 1.300 of the 8 kg that was cut is "a little everywhere".
- **A negative Missing isn't flagged while its trays are unplaced.** "Chuck 10kg" and "Mince 12.000" give −2.000, under "1 tray still to place".
- **Real work that's added to the sample can't be kept** as a past week. The page warns before it clears it.
- **These lines are misread with no warning:**

  | Line | Read as |
  |-|-|
  | Burgers,16,150g | 16.150 kg, though with tabs it stays in the box |
  | Rump,1,7kg | 1.700 kg |
  | Rump steak 2.140kg + 1.865 | 2.140 kg |
  | Rump 7 11.80 | 11.800 kg |
  | four packs of 500g, or Mince lot A 4 packs of 500g | 0.500 kg |
  | Rump steak 850g x 4 | 3.400 kg, even if it's four steaks in one pack |
  | 2 x Rump 13.2kg | one piece |
  | Delivery charge 5.00, or Net weight 94.02kg | a piece of that weight, whose primal is left to choose |
  | Cumberland sausages 2.000 | beef sausages |

## 8 January 2027, a second review, at 679e9c6

I found four more bugs, all in how lines, lots and names are read. The code hasn't changed since the review above, so I didn't try its five again.

**What I tried.** I pasted about 130 new lines, mostly credits, weight ranges, several lots and trade names. I added cuts of my own and had names remembered. I drove the built page in Chromium with a mouse and keys, and these all held:

- Going Back to a cached page, and waking a frozen tab, after another tab had changed the week.
- Killing the browser half a second after a change.
- Editing a sorted table, double clicks on Remove and Confirm, and what a field shows after a refusal.
- Odd allowances, and leaving a name half entered in the yield table.
- A screen 320 px wide, a PDF of a ticket with 90 lines, and a paste of 2,000 lines.

### Bugs, worst first

Each starts a week of my own, with the standard table. None of them gives a warning.

1. **Some credits are added as delivered meat.**
   - Input: the docket is "Chuck 10.00kg 59.00" and "Rump 6.42kg 75.76CR", and the sheet is "Braising steak 9.900". Confirm it, and enter 0 for bone and fat.
   - Right: the rump stays in the box, as "Rump 6.42kg 75.76 CR" does, and 0.100 is missing. README.md leaves out a line with "CR" in it, or with a minus sign on a weight or a price.
   - Seen: Delivered is 16.420, Missing is 6.520, and the finding is "Most of it is in one rump". "Rump 6.42kg" is also added when it's followed by "£75.76CR", "@ -11.80", "-£11.80/kg" or "75.76-". With the first two, its label is just "Rump", so nothing shows that it was a credit. "Rump 6.42- 11.80 75.76-" is added as 11.800 kg.
2. **A tray that names two short lots is a sure match to the first.**
   - Input: the docket is "Chuck lot 7 10kg" and "Chuck lot 8 10kg". The sheet is "Braising steak lot 7 5.900", "Braising steak lot 8 7.900" and "Mince lot 7 and 8 4.000". Confirm the sure matches, and enter 0 for bone and fat.
   - Right: the mince is left to share, as "Mince lot 7 and lot 8" and "Mince lot 4471 and 4472" are, since its label names both chucks. At the least, it isn't sure.
   - Seen: it's one of "3 sure matches", for "same lot number", and all 4.000 goes to A. The finding is "Most of it is in one chuck", with 2.100 from B, which got nothing for its mince. "Lot 7, 8", "lot 7 & 8" and "lot 7 + 8" are sure too.
3. **A cut that she adds isn't recognized by its own name, if another cut also goes by it.**
   - Input: add the cut "Stroganoff" at 60%, and let Rump yield it. The docket is "Rump 6kg", and the sheet is "Rump steak 4.000" and "Stroganoff 1.900". Confirm the 2 sure matches, and enter 0 for bone and fat.
   - Right: the tray is Stroganoff, since that's its exact name. Then 0.860 is missing, and "All of it is in one rump". Or else the tray is left to choose, or she's told of the clash when she adds the cut.
   - Seen: it's Stir-fry strips, at 100%. Missing is 0.100, and "It's a little everywhere". Choosing Stroganoff by hand brings no offer to remember it. A new cut "Patties" is read as Burgers in the same way. A new cut "Onglet" is an unknown name, and still is after she presses Remember.
4. **A price is taken for the weight beside some weights in pounds.** This is close to bug 3 of the first review, but here the page knows the unit.
   - Input: "Rump 14lb2oz 75.76", "Rump 14½lb 75.76" or "Rump 14 1/2lb 75.76" on the docket.
   - Right: they stay in the box, as "Rump 14lb 75.76" does. README.md leaves out pounds and ounces.
   - Seen: each is 75.760 kg. So are "Rump 6½kg 75.76" and "Rump 6.42* 75.76".

### For the owner to decide

I tried each of these. They follow README.md or fall in a gap that it names, but could hurt.

- **"It's spread over several pieces" can be 95% in one.** A 70 kg hindquarter that loses 7.000, beside a 6 kg rump that loses 0.350, gets that finding, since it didn't lose twice as much per kilo.
- **Remember can keep too little of a label.** For "Small batch meatballs" it offers to read "small" as Burgers, and then "Topside, small joints" is Burgers. Remembering "No 1 mix" as Sausages makes "No 2 mix" Sausages too.
- **A line that's in one paste twice is added twice.** "Already added" only compares it with earlier pastes.
- **The allowance refuses "2,5" and "3%"** with just "This isn't valid", though weights take a comma and "Beef, %" takes the sign.
- **These lines are misread with no warning:**

  | Line | Read as |
  |-|-|
  | Fillet 1.8kg up 2.100, or Fillet 2 - 2.5kg 2.310 | the size grade, 1.800 or 2.500 kg |
  | Rump 6.42 tare 0.2kg | 0.200 kg |
  | Rump steak 850 08.01 | 8.010 kg |
  | Rump (6.42kg) (£75.76), or Rump 6.42kg not delivered | a delivered rump |
  | Hind flank 8.2kg | a Hindquarter, which then gets a sure match for fillet steak |
  | Rump top quality 6.42kg | Thick flank |
  | Sirloin off the bone in vac pack 8.2kg | Loin, which is on the bone |
  | Shin bone 1.200, or Rump suet 0.500 | a tray of Shin, or of Rump steak |
