# Cutting Room Weight Check

This page shows a butcher where the week's missing weight went. It compares the beef that was delivered with the beef that reached the counter, and says whether the shortfall is a little everywhere or all in one rump. It runs in the browser, with no server.

It uses the words of the shop:

- A **docket** is the supplier's delivery note. Each line of it is one large **piece** of beef, with its weight.
- A **primal** is the kind of piece that it is, such as a rump, a chuck or a whole side.
- A **tray** is some meat that was weighed on its way to the counter. It holds one **cut**, such as rump steak or mince. The **cutting sheet** lists the week's trays.
- The **yield table** says which cuts can come from each primal.
- A **lot** is a supplier's number, which tells two rumps apart if it's written on both papers.
- A **ticket** is the account of one piece. It takes the piece's trays, bone and fat off its weight, along with anything that still hangs in the cold room. What's left, at the foot, is **unexplained**.

## Check a week

You need Stet and node. Run this in the project's folder, and open port 8080 in your browser.

    stet run --watch

The page opens on a sample week. To check one of your own, follow these steps.

1. Press "Start my own week", and paste this docket. A preview shows how each line will be read. Press "Add 3 pieces", and they're lettered A, B and C.

   ```
   Rump lot 4471 6.42kg
   Rump lot 4472 6.10kg
   Chuck lot 4480 10.00kg
   ```

2. Open "Cutting sheet", paste these trays, and press "Add 4 trays".

   ```
   Rump steak 4471 5.300
   Rump steak 4472 4.100
   Braising steak 8.200
   Mince 4 x 500g
   ```

3. The page proposes a piece for each of the first three trays, and says why. Press "Confirm 3 sure matches".
4. The mince could be from any piece. Press "Share…" beside it, and then "Split by size of piece", which gives 0.570, 0.542 and 0.888. Press "Save shares".
5. Press "On to the tickets". Enter 0 for each piece's bone, and 0.500, 0.450 and 0.800 for their fat. A field counts once you press Enter or leave it.

The tickets now have 0.050, 1.008 and 0.112 unexplained. The finding, which heads the summary, is "Most of it is in one rump", and under that it says "1.008 kg of the missing 1.170 kg went from B (Rump lot 4472)."

"Print tickets" prints the summary, the tickets and any trays that aren't placed. "New week" closes this week, which you can then find under "Past weeks".

## What's proved, and what's only tested

The page is written in Stet, whose compiler can prove that a rule holds for every input. Each rule below that's marked **(proved)** has such a proof. Those rules cover the sums on the tickets and in the summary, the shares of a tray, which matches and corrections are refused, the cold room, which proposals are sure, and which finding is given.

Every other rule is only tested, or is checked as the page runs where it says so. The proofs also leave three gaps, which only tests cover:

- **They don't cover reading what you paste or type.** They start from the weights, percentages, cuts, primals and lots as those were read. A misread line gives a wrong figure that still adds up, or a wrong match that's still called sure, so check the preview.
- **They don't cover the page around the rules.** It's only tested that each control acts on the right row, and that the answer is shown, printed and saved.
- **They don't show that a step never stops with an internal error.**

## The rules

### Pasting

- Reading a paste drops no line. Each line that isn't blank is either read or left out word for word. Those that are read are added after what's there, which stays as it was. **(proved)**
- A line is blank if it has only white space. One that's left out stays in the box, with one reason.
- What's in a paste box is saved as you type. It stays until you add or clear it, even into a new week, and Undo doesn't touch it.
- There's a notice of waiting lines exactly when a paste box has a line that isn't blank. **(proved)**
- The notice says how many lines wait in which box. It's beside the finding at every step, and on the printout. The figures, the stamps and the finding leave those lines out, and don't wait for them.

### Totals and credits

- A total is left out, on either paper. That's a line with "total" or "subtotal", or one whose only words are net, gross, tare or weight, leaving aside its figures, units and prices. "Rump net weight 6.42kg" is still a rump.
- A credit is left out too. That's a line with the word "credit", "CR", "refund" or "return", or with a minus sign before a count. It's also one where CR or a minus sign touches either end of a weight or a price, however that price is marked, as in "75.76CR", "@ -11.80", "-£11.80/kg" or "6.42-".
- A dash isn't a minus sign if it has spaces on both sides, or is inside a lot, a date or a range of sizes, such as "200-250g". After a plain whole number, it's one only if that number follows the weight and is loose, as "Packs and counts" explains. So "1- Rump 6.42kg" is added.

### A line's weight

- Weights are metric, and are whole grams from 1 g to 500 kg. A line that's only in pounds or ounces is left out.
- The weight is the number with kg, g or gr after it. Failing that, it's the only number with decimals, or else a whole number under 100 in a spreadsheet's last cell. Those are read as kilograms.
- A row of dots counts as a space, even if the dots are spaced.
- A line is left out if its only weight with a unit touches another mark, as in "Rump*6.42kg". So is a line with no unit and a € that could go with either number.
- A number with no unit isn't the weight if another number on the line is in pounds or ounces, however that's written, or ends in letters or marks that the page doesn't know. So "Skirt 620grs 8.50", "Rump 14lb2oz 75.76" and "Rump steak 28day 2.140" stay in the box until the weight has kg or g. The page knows lots, dates, marked prices, counts such as "x6" or "6-pack", and sizes in mm, cm, inches or percent. It doesn't know the short forms "6pk" and "2in".

### Packs and counts

- A weight is multiplied by a count that's joined to it with x, X or ×, with any spacing. With grams the count can be on either side, so "4 x 500g" and "500g x 4" are each one tray of 2 kg. The label keeps both figures.
- With kilograms the count has to come first, since "2.140 x 8" could be eight trays, or eight steaks on one. A line also stays in the box if it has a count on both sides of its weight, or if its count of packs in grams could be a lot or isn't a plain number.
- On the docket, each piece needs its own line. One whose weight would be multiplied by two or more, as in "Rump 2 x 6.42kg", stays in the box.
- Any other number in figures is **loose**, and so could be a count that was missed, unless it's one of these:
  - A lot isn't loose, unless it's under four digits and is only listed after another. Beside grams it can't have decimals, as "batch 2.400" does. A short lot doesn't run on into the next cell, as a count after "lot A" would.
  - A date isn't loose, such as "9 Jan 2027", "January 9th", "08/01/2027" or "15/1". A short year after a month's name and a space has to be from 26 to 39, so the 16 in "9 Jan 16" is loose. So is a day in a cell of its own, and a fraction such as 1/2.
  - A marked price isn't loose, such as "£8.50", "@ 8", "8.50/kg" or "0.80 each".
  - A size in ounces, pounds, percent, mm, cm or inches isn't loose.
- A weight in grams or whole kilograms could be the size of one pack, so any loose number keeps its line in the box. That goes for a whole number in a spreadsheet's last cell too. "4 packs of 500g", "4 steaks 850g" and "Rump 7kg 11.80" wait until the whole weight is given in kg with decimals.
- Kilograms with decimals are doubted only on the cutting sheet, beside a loose whole number, and in the three cases below. Write such a line as "Mince 4 x 0.5kg" or "Mince 2.000kg".
  - An x follows that number, as in "4 x Mince 0.5kg".
  - "Of" or an x comes just before the weight, as in "4 packs of 0.5kg".
  - "Each", "pack" or "bag", or a plural, comes just after the weight, as in "4 packs 0.5kg each".

### Lots

- A lot follows #, "lot", "tag" or "batch", as in "lot 7", "lot7", "lot no. 7", "lot number 7" or "batch code 7". In "tag UK 12", both "UK" and "12" count. Any word that's just four or more digits is a lot too, unless it's the year after a month's name.
- A whole number that follows a lot, with only "and", "&", "+" or a comma between, is another lot, on either paper. So "lot 7 and 8" is lots 7 and 8. A comma needs no space, so "lot 7,8" is two lots, even if you meant a decimal comma.
- Such a number isn't a lot if it's the weight, a count that's multiplied, or part of a date, as in "lot 7, 8 x 500g" or "lot 7, 9 Jan". In "lot 7 and 8 Jan 9" either number could be the day, so the 8 counts as a lot.
- A label keeps its commas, or even its weight, if its lots would read differently without them.

### Names

- The yield table gives each primal and each cut its other names. A name is found whatever its case, accents, word order, plurals or extra words, and with one slip in a word of five letters or more.
- The longer name wins, so "rump cap" isn't rump steak. So does a cut that's made from trim, so "rump mince" is mince.
- A word just after "no" or "without" is passed over when a name is looked for or remembered, so "Rump no cap" and "Rump no fat" are Rump steak. If you put a name such as "Rump no cap" in the table yourself, labels that say so find it.
- A label is left for you to choose, on either paper, in these cases:
  - It has no known name, or could still be two things.
  - It names one thing as it's spelled, and another once a slip is forgiven, as "Skirt for pasties" and "rump mnce" do.
  - It names pork, lamb, mutton, hogget, veal, venison, goat, chicken, turkey or duck.
  - It has salmon, cod, haddock, fish, bacon, ham or gammon, or it's on the cutting sheet and has fat, bones, trim, trimmings or waste. One slip is forgiven in salmon, haddock, bacon, gammon and trimmings, so "Paddock Farm rump" is left to choose as well. A word that's part of the matching name doesn't count, as in "T-bones", "salmon cut" or a name that you've had remembered.
- Once you've chosen, the page offers to remember your choice. That settles just that name, so remembering "rump mnce" still leaves "chuck mnce" to choose.

### Proposals

- Each tray with no shares gets a proposed piece, or a reason why not, and no other tray does. **(proved)**
- A proposal is sure exactly when just one piece fits the tray, and no piece of unknown primal could fit too. A piece fits if it can yield the cut, isn't marked "Not cut yet", and has all of the tray's lots, if there are any. **(proved)**
- Any other proposal is a guess, even if only one piece can yield the cut. But a cut that's made from trim is left for you to share, if several pieces can yield it. **(proved)**
- A guess has a lot in common with the tray, if any piece that could supply the tray has. **(proved)**
- Among those pieces, a guess follows the tray above while its piece has room, and otherwise takes the one with the most left. It goes by full weights, so a percentage of beef never moves it.
- Every proposed piece can be confirmed, alone or with others. That puts each whole tray down to its piece, and changes nothing else. **(proved)**

### Matching and sharing

- No tray is ever matched to a piece that the table says can't yield it, even after the table, a primal or a cut is changed. **(proved)**
- A tray's shares never exceed what it weighed, whatever is corrected afterward. **(proved)**
- A match is accepted exactly when the table allows it and the piece isn't marked "Not cut yet". The same goes for shares, which also have to fit in the tray. What's accepted changes only that tray's shares. **(proved)**
- A refused sharing or correction changes nothing, and a refused match leaves the pieces and the table as they were. **(proved)**
- A refused match leaves the earlier matches too, and the page gives the reason for every refusal.
- You can type a tray's shares, or split it equally or by size of piece. It's never split by what's unexplained, since that would hide the loss.
- A split adds up to the tray, and each share is within a gram of exact. A split by size goes by each piece's weight less its parts in the cold room, and is refused exactly when that isn't above zero for one of them. **(proved)**
- The sharing dialog's "Unexplained" is what each ticket will show.

### Corrections

- Entering bone or fat, reweighing, or choosing a primal or a cut changes just that. If a reweighed tray is all from one piece, its share follows, and any other tray keeps its shares. **(proved)**
- A correction is refused only in these cases. **(proved)**
  - Its piece or tray has been removed.
  - It would make a match, a part or a "Not cut yet" mark impossible.
  - A shared tray would weigh less than its shares.
  - It gives bone or fat to an uncut piece, or reweighs one that's brought forward.
- Removing a piece or a tray takes away just it, its parts and its shares, which frees a piece's trays. The rest keep their letters, numbers and order. It's refused exactly when the piece was brought forward. **(proved)**
- An edit of the yield table keeps every weight and match. Each piece keeps its primal and each tray its cut, if that's still in the table. The edit is refused exactly when it would break a match, a part or a "Not cut yet" mark, which a change of percentage never does. **(proved)**
- The table also refuses a blank or repeated name.

### Beef, rusk and water

- Each cut has a "Beef, %" in the yield table, since sausages and burgers hold things that were on no docket. It's a whole number from 1 to 100, typed with or without "%", and starts at 100. A change counts at once.
- Trays are weighed, matched, shared and split by their full weight, which is what the cutting sheet and the list of unplaced trays show. The tickets, their stamps and the finding count just the beef, as does the finding's weight for trays still to place.
- A tray's beef is its weight at its cut's percentage, to the nearest gram, with a half going up. A tray with no cut chosen is all beef. **(proved)**
- Rounding neither makes beef nor loses it. The beef in the placed part of a tray is rounded in the same way, and the tickets' cuts add up to exactly that. What's still to place has the rest of the tray's beef. **(proved)**
- A whole tray's line is exactly its beef. A share's line is less than a gram from exact, and never more than the share weighs. It's the running total of the shares that's rounded, in the tickets' order, so two shares of 1.005 at 70% count 0.704 and 0.703. **(proved)**
- With every cut at 100%, every share counts in full, as does what's still to place, and there's no rusk and water. **(proved)**

### Tickets

- Every ticket adds up. Its cuts, bone, fat, cold room and unexplained weight equal the piece's weight, and its cuts are the beef in its lines. **(proved)**
- Every placed gram is on exactly one ticket. Each piece has a ticket, with a line for each tray that it went into. The line has the tray's label, its cut's percentage and that piece's share. **(proved)**
- A line shows its percentage and its share's full weight only below 100%.
- A ticket is finished once its bone and fat are entered, the sheet has a tray, and no tray that's still to place could be its own. While a tray's cut or a piece's primal is unknown, it could be. An uncut piece's ticket is always finished. **(proved)**
- A ticket that goes negative is always stamped as overdrawn. Any other is stamped over or within the allowance once it's finished, as its figure says, and neither until then. **(proved)**
- The allowance is for drip and the saw, and starts at 2%. It's never taken off a figure. The allowance, the percentages lost and the finding all go by a piece's whole weight, including what still hangs.

### The summary and the finding

- The week's "Missing" is the tickets' unexplained weights, less the beef that's on no ticket yet. "Less trays" is the trays' full weight, and "Rusk and water" is that less their beef, placed or not. The other totals agree with the tickets too. **(proved)**
- "Delivered" is this week's docket alone. "Brought forward", "Less cold room" and "Rusk and water" are shown unless they're zero. The last of those is above "Less trays", and adds to Missing.
- The finding reports any overdrawn ticket first. Otherwise it asks for the docket, the cutting sheet, the trays that are still to place, and then the bone and fat. It blames no piece until all that's done. **(proved)**
- After that, "Nothing is missing" means that every ticket comes to zero. If something is missing, the finding is the first of these that fits. **(proved)**
  - "Most of it" is in the pieces that are over the allowance and lose at least twice as much per kilo as the rest, if they hold over half of all that's missing.
  - "It's a little everywhere" if no piece is over the allowance, even in a week of one piece.
  - "Only one rump is over the allowance", with that piece's part of what's missing, if just one is.
  - "It's spread over several pieces" if two or more are.
- So the finding blames only pieces that are over the allowance, and if just one is, it blames that one. The total that it quotes is the week's "Missing", and it never blames more than that. **(proved)**
- The finding's wording is only tested. It names the piece's primal, and says "All of it" if the other pieces lost nothing.

### The cold room

- A **part** is meat from a piece that's still hanging. It has a primal and a weight, and comes off its piece's unexplained weight.
- A part's primal is always its piece's own, or one whose cuts the piece can all yield, leaving aside cuts that are made from trim. Both primals have to be in the table. A part is accepted exactly when that's so and the piece isn't marked "Not cut yet". Adding, reweighing or removing a part changes just that. **(proved)**
- A piece that's marked "Not cut yet" has a primal that's in the table, and never has a share, a part, or bone or fat above zero. It can be marked exactly when that's so. It's never proposed. **(proved)**
- Such a piece is in the cold room whole, at its own weight until you type what it weighs now. Unmarking it forgets what you typed, and so does emptying that field.

### Closing a week

- "New week" closes the week, finished or not, after giving its finding and what will be carried. The new week keeps the yield table and the allowance.
- The sample is only cleared, however much of it you've changed, and so is an empty week. A week that has anything brought forward isn't empty. A week with no trays can be closed, though its finding asks for the cutting sheet even if every piece is uncut.
- A new week brings forward exactly what's on the closed week's tickets as cold room. It has a piece for each part and each piece that's marked "Not cut yet", and nothing else, so meat that hangs a second week has to be entered again. The pieces are lettered from A in the tickets' order, each with its primal, its weight, its old piece's label and a note of where it came from. "Brought forward" equals the closed week's "Less cold room". **(proved)**
- If a carried piece's primal leaves the table, it's left for you to choose. It isn't read again from its label, which may name the hindquarter that it came from.
- A closed week never changes. It keeps its own yield table, allowance and notice of waiting lines. It can be read, printed, or deleted after confirming, which changes no other week.

### Saving and Undo

- Every change is saved in the browser, and shows in any other tab. If a save fails, the page says so.
- The last 200 changes can be undone, until you reload or another tab changes the form. One Undo takes back the closing of a week. Undo and Redo are off while a closed week is open.
- A saved week keeps its weights, chosen names and matches when the rules for reading change. One that was saved before cuts had a percentage opens at 100%.
- A saved week is turned down if its shares exceed a tray, or it has an impossible match, part or mark. That's checked each time it's loaded.

## Limits

Stet's pages are experimental, and this one has only been tried in Chromium. Nobody in the trade has checked the standard yield table.

### Lines that are misread

The preview shows how each line was read, but doesn't warn of these.

| Line | What the page makes of it |
|-|-|
| Rump (6.42kg) (£75.76), or Rump 6.42kg not delivered | It's a delivered rump, since neither counts as a credit. |
| Net wt 16.42kg, Net weight 16.42kg 9 Jan, or Delivery charge 5.00 | It's a piece of that weight, whose primal is left to choose. Any lone price with no sign is read as kilograms. |
| Rump 6.42 tare 0.2kg | It's 0.200 kg, since that number has the unit. |
| Fillet 1.8kg up 2.100, or Fillet 2 - 2.5kg 2.310 | The grade is taken for the weight, which is then 1.800 or 2.500 kg. |
| Rump steak 2.140kg + 1.865 | It's 2.140 kg. |
| Rump 7 11.80, or Rump steak 850 08.01 | The price or the date is taken for the weight, which is then 11.800 or 8.010 kg. |
| Skirt 620 grs 8.50 | It's 8.500 kg, since an unknown unit is noticed only if it touches its number. |
| Burgers,16,150g, or Rump,1,7kg | The comma is a decimal point, so it's 16.150 or 1.700 kg. |
| Mince 4 packs 0.5kg, or Mince 4 packs 0.5kg per pack | It's 0.500 kg, since it has the shape of "Mince 4 packs 2.000kg". |
| four packs of 500g, or Mince lot A 4 packs of 500g | It's 0.500 kg. A count isn't noticed if it's a word, or reads as part of a lot or a date. |
| Rump steak 850g x 4 | It's four packs, even if you meant four steaks in one. |
| 2 x Rump 13.2kg | On the docket, it's one piece. |
| lot 7 8, lot 7 or 8, or lot 7 and 8A | It's just lot 7, so it can be a sure match. So is a label that was saved as "lot 7 8", without the comma that was pasted. |
| lots 7 and 8 | It has no lot. |
| lot 12 A, or lot 12X4 | It's lot 12. The 4 is then loose, so that line needs its weight in kg with decimals. |

### Names that are misread

- Unknown words are passed over. On the docket, "Hind flank" is a Hindquarter, "Rump top quality" is Thick flank, and "Sirloin off the bone in vac pack" is a Loin. On the sheet, "Rump suet" is Rump steak, "Shin bone" is Shin, and "Cumberland sausages" are beef.
- "No" covers just the next word, and "off" covers none, so "Rump no tail or cap" and "Rump cap off" are Picanha.
- "Pasties" alone are Burgers, since that's one slip from "patties" and the label names nothing else.
- A new cut loses to another cut's other name. If you add "Stroganoff", its trays are still read as Stir-fry strips, and a new "Onglet" is always left to choose. To get around that, open "Cuts" in the yield table, and remove the name from the other cut's "Also written as".
- Remember can keep too little of a label. For "Small batch meatballs" it keeps just "small", so "Topside, small joints" is then read as the same cut. For "No 1 mix" it keeps "mix", which "No 2 mix" has too.

### Figures that can mislead

- A line that's in one paste twice is added twice. "Already added" only compares it with earlier pastes.
- A loss within the allowance is "a little everywhere", even if it's all in one side. Meat that still hangs raises the allowance, so that can be a large part of the little that was cut.
- "It's spread over several pieces" can be 95% in one. A 70 kg hindquarter that loses 7.000, beside a 6 kg rump that loses 0.350, gets that finding.
- "Missing" has no flag of its own, and can be negative while trays are still to place. "Chuck 10kg" with an unplaced "Mince 12.000" gives −2.000, under "1 tray still to place".
- The sharing dialog keeps its old figures if another tab changes a piece, and splits by them. Cancel it and open it again.
- A wrong weight that's brought forward can't be put right after a reload, and shows as unexplained.
- The allowance refuses "2,5" and "3%". Type "2.5" or "3".

### Storage

- This week and the past weeks are saved together, so one damaged save puts them all out of reach. The page then shows the sample, with a warning that mentions only one week.
- A paste can be lost when storage is full. The page says that it couldn't save, but the box is saved as empty, so after a reload the lines are in neither the box nor the week.
- The weeks share about 5 MB of the browser's storage. A week the size of the sample takes 9 KB, so that's about ten years of them, and deleting old weeks makes room. Each change saves them all, which adds about a tenth of a second at 400 weeks.

## The code

    stet test       # runs the tests, some of which need Chromium
    stet prove      # proves the rules
    stet release    # writes the site to site/dist

The code is in site/src. The files in rules/ have only types and plain functions, with the claims that are proved of them. A file's tests are beside it, in a .tests file of the same name.

| To find | Look in |
|-|-|
| How a paste becomes pieces or trays | rules/pasting.stet |
| How one line is read, and which reason wins | rules/lines.stet |
| Each job in reading a line, such as splitting it, spotting credits or counting packs | rules/lines/ |
| Lots, dates, names and typed weights | rules/lots.stet, dates.stet, names.stet and weight.stet |
| Pieces, trays, and every change to a week | rules/meat.stet and week.stet |
| The yield table, the one that the page starts with, and edits of it | rules/yields.stet, standard_table.stet and revising.stet |
| Proposals and splits | rules/proposals.stet and splitting.stet |
| The sums, and the beef in a tray | rules/tickets.stet and rusk.stet |
| The stamps and the finding, and the sentences that the page builds | rules/verdict.stet and wording.stet |
| What a closed week carries forward | rules/closing.stet |
| The saved form and its history | desk.stet |
| What's in the paste boxes, and which week is on show | drafts.stet and shown.stet |
| The page and its steps | app.stet and views/ |
| What the tests share | rules/fixtures.tests, rules/lines/helpers.tests and views/helpers.tests |

The page uses Stet's look, data_table, undo, icons, dialog, toasts, tabs, menus, tooltips, shortcuts and MultiSelect. It leaves out these parts:

- It doesn't use data_table for the tickets, the paste preview or the sharing and closing dialogs. Those are short fixed forms with nothing to sort, and shouldn't turn into cards on a phone.
- It doesn't use data_table's grid, since a tray's row needs a menu and buttons that work with one tap.
- It doesn't use sortable, since a tray can belong to several pieces at once, which a board can't show.
- It doesn't use uploads, since both papers are pasted.
