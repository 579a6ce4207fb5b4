# Cutting Room Weight Check

A butcher's form that matches delivered sides and primals against the trays that reached the counter, and shows whether the week's missing weight is a little everywhere or all in one rump. It runs in the browser with no server, and opens on a sample week.

It's written in Stet, whose pages are experimental. It has only been tried in Chromium.

    stet run --watch    # serves it on port 8080
    stet test           # some tests need Chromium
    stet prove
    stet release        # writes the site to site/dist

## Using it

1. **Docket.** Press "Start my own week" and paste the supplier's lines. A preview shows how each will be read. A line that can't be read stays in the box, with the reason.
2. **Cutting sheet.** Paste the trays. The page proposes a piece for each, and says why. Confirm the sure matches together, and look over the guesses. Share the mince by typing weights, or split it equally or by size of piece.
3. **Tickets.** Enter each piece's bone and fat. Add any part that's still in the cold room, or tick "Not cut yet". Its unexplained weight is at the foot. Printing gives the summary, the tickets and any unplaced trays.
4. **New week** closes this one, and brings its cold room forward. Closed weeks are under **Past weeks**.

The **Yield table** says what each primal can yield, what other names things go by, and how much of each cut is beef. Every change is saved in the browser, and the last 200 can be undone until you reload or another tab changes the form. A field counts once you press Enter or leave it. What's in a paste box is saved as you type, and stays until you add or clear it, even into a new week. Undo doesn't touch it. While either box has a line that isn't blank, a notice beside the finding says how many wait in which box, at every step and on the printout. The figures, the stamps and the finding leave those lines out.

## The rules, and what's proved

These rules are proved for every input, in site/src/rules. They share three gaps, which are only tested:

- **Reading what you paste or type.** The proofs start from the weights, percentages, cuts, primals and lot numbers as they were read. A misread line gives a wrong figure that still adds up, or a wrong match that's still called sure, so check the paste preview.
- **The page around the rules:** that each control acts on the right row, and that the answer is shown, printed and saved.
- **That a step never stops with an internal error.**

**The figures**

- **Every ticket adds up.** Cuts, bone, fat, cold room and unexplained weight equal the piece's weight. Its cuts are the beef in its lines.
- **Every placed gram is on exactly one ticket.** Each piece has a ticket, with a line for each tray that it went into. The line has the tray's label, its cut's percentage and that piece's share.
- **Rounding neither makes beef nor loses it.** The beef in the placed part of each tray is rounded to the nearest gram, with a half going up. The tickets' cuts add up to exactly that beef. A whole tray's line is exactly its beef. A share's line is less than a gram from exact, and never more than the share weighs.
- **The week's "Missing" is the tickets' unexplained weights, less the beef that's on no ticket yet.** "Less trays" is the trays' full weight, and "Rusk and water" is that less their beef, placed or not. Its other totals agree with the tickets too.
- **With every cut at 100%, every share counts in full,** as does what's still to place, and there's no rusk and water.
- **A ticket that goes negative is always flagged** as overdrawn. Any other ticket is over or within the allowance once it's finished, as its figure says, and neither until then. The week's "Missing" has no flag of its own, and can be negative while trays are still to place.
- **A tray's shares never exceed what it weighed,** whatever is corrected afterward.
- **A suggested split adds up to the tray,** and each share is within a gram of exact. A split by size goes by each piece's weight less its parts, and is refused exactly when that isn't above zero for one of them.

**Matching and correcting**

- **No tray is ever matched to a piece that the table says can't yield it,** even after the table, a primal or a cut is changed. A match is accepted exactly when the table allows it and the piece isn't marked "Not cut yet". The same goes for shares, which also have to fit in the tray.
- **A refused match, sharing or correction changes nothing.** For a match, it's proved that the pieces and the table stay as they were, and only tested that the earlier matches do. The reason that's given is only tested too.
- **A match or a sharing that's accepted changes only that tray's shares.**
- **A correction does what it says, and no more.** Entering bone or fat, reweighing, or choosing a primal or a cut changes just that. If a reweighed tray is all from one piece, its share follows. A correction is refused only if:
  - Its piece or tray has been removed.
  - It would make a match, a part or a "Not cut yet" mark impossible.
  - A shared tray would weigh less than its shares.
  - It gives bone or fat to an uncut piece, or reweighs one that's brought forward.
- **Removing a piece or a tray takes away just it, its parts and its shares.** The rest keep their letters, numbers and order. It's refused exactly when the piece was brought forward.
- **An edit of the yield table keeps every weight and match.** Each piece keeps its primal and each tray its cut, if that's still in the table. An edit is refused exactly when it would break a match, a part or a "Not cut yet" mark, which a change of percentage never does. A blank or repeated name is refused too, but that's only tested.
- **Reading a paste drops no line.** Each one that isn't blank is either read, or left out word for word. Those that are read are added after what's there, which stays as it was. Which lines count as blank, and which are left out, is only tested.

**The cold room**

- **Every part is one that its piece can have,** by the rule under "The cold room, and past weeks", even after the table or a primal is changed. A part is accepted exactly when that rule allows it and the piece isn't marked "Not cut yet". Adding, reweighing or removing a part changes just that.
- **A piece that's "Not cut yet" has a known primal, and never has a share, a part, or bone or fat above zero.** It can be marked exactly when that's so. It's never proposed, and its ticket is always finished.
- **A new week brings forward exactly what's on the closed week's tickets as cold room.** It has a piece for each part and each piece that's marked "Not cut yet", and nothing else, so meat that hangs a second week has to be entered again. The pieces are lettered from A in the tickets' order, each with its primal, weight, label and origin. "Brought forward" equals the closed week's "Less cold room".

**The proposals**

- **Each tray with no shares gets a proposed piece, or a reason why not,** and no other tray does.
- **Every proposed piece can be confirmed,** alone or with others. That puts each whole tray down to its piece, and changes nothing else.
- **A proposal is sure exactly when just one piece fits the tray.** A piece fits if it can yield the cut, isn't marked "Not cut yet", and has all of the tray's lot numbers, if there are any. It's never sure while a piece of unknown primal could fit too.
- **A guess has a lot number in common with the tray,** if any piece that could supply it has. Which piece it picks among those, and that a percentage doesn't move it, is only tested.

**The finding**

- **It always follows its rule under "Decisions that the brief left open",** with the right pieces and figures, even for an empty, overdrawn or unfinished week. Its wording, such as "all" or "most", is only tested.
- **The total that it quotes is the week's "Missing",** and it never blames more than that. "Nothing is missing" means that every ticket comes to zero.
- **It blames no piece until the week is finished.** That's when every tray is placed, all bone and fat is entered, and no ticket is overdrawn. Lines that wait in a paste box don't hold it back.
- **It blames only pieces that are over the allowance.** A finished week is "a little everywhere" exactly when something is missing and no piece is over.
- **When just one piece of a finished week is over the allowance, it blames that piece.** It's "several pieces" only when two or more are over.
- **There's a notice of waiting lines exactly when a paste box has a line that isn't blank.** The counts in it are only tested.

**Checked at run time:** a saved week whose shares exceed a tray, or that has an impossible match, part or mark, is turned down as it's loaded. This week and the past weeks are saved together, so all of them are turned down with it.

**Also only tested:** undo, keeping, listing and deleting past weeks, that a closed week never changes, that older saved weeks open at 100%, that a saved week keeps its weights, chosen names and matches when the rules for reading change, the sharing dialog's figures, and two tabs at once. Nobody in the trade has checked the standard yield table.

## Decisions that the brief left open

- **Weights** are metric, in whole grams, up to 500 kg. On a pasted line, the weight is the number with kg, g or gr after it. Failing that, it's the only number with decimals, or else a whole number under 100 in a spreadsheet's last cell. So a lone price with no currency sign is read as kilograms, as the preview shows. A row of dots counts as a space, even if they're spaced. Pounds and ounces are left out. So is a line whose only weight with a unit touches another mark, as in "Rump*6.42kg", or that has no unit and a € that could go with either number.
- **A number with no unit isn't the weight** if another number on the line is in pounds or ounces, however written, or ends in letters or marks that the page doesn't know. So "Skirt 620grs 8.50", "Rump 14lb2oz 75.76" and "Rump steak 28day 2.140" stay in the box, until the weight has kg or g. It knows lots, dates, counts such as "x6" or "6-pack", marked prices, and sizes in mm, cm, inches or percent, but not the short forms "6pk" and "2in".
- **Totals** are left out, on either paper. That's a line with "total" or "subtotal", or whose only words are net, gross, tare or weight, leaving aside its figures, units and prices. "Rump net weight 6.42kg" is still a rump.
- **Credits** are left out. That's a line with the word "credit", "CR", "refund" or "return", or a minus sign before a count. It's also one where CR or a minus sign touches either end of a weight or a price, however that price is marked, as in "75.76CR", "@ -11.80", "-£11.80/kg" or "6.42-". A dash isn't a minus sign if it has spaces on both sides, or is inside a lot, a date or a range of sizes, such as "200-250g". After a plain whole number, it's one only if that number is loose and follows the weight, so "1- Rump 6.42kg" is added.
- **Packs** in grams are multiplied by a count just before or just after their size, with x, X or × and any spacing. So "4 x 500g" and "500g x 4" are each one tray of 2 kg, and the label keeps both figures. "850g x 4" always means four packs, even if you meant four steaks in one.
- **On the docket, each piece needs its own line.** One whose weight would be multiplied by two or more, as in "Rump 2 x 6.42kg", stays in the box.
- **A doubtful count keeps its line in the box.** With kilograms the count has to come first, since "2.140 x 8" could be eight trays, or eight steaks on one. A count on both sides of the weight is refused too, and so is a count of packs in grams that could be a lot number, or isn't a plain number.
- **A weight in grams or whole kilograms is never added from a line that has a loose number,** since it could be the size of a pack. So "4 packs of 500g", "4 steaks 850g" and "Rump 7kg 11.80" stay in the box, until the whole weight is given in kg with decimals. That goes for a whole number in a spreadsheet's last cell too. Any number in figures is loose, but for these:
  - The count that's multiplied.
  - A lot number, unless it's a short one that's only listed after another. Beside grams it can't have decimals, as "batch 2.400" does. A short one doesn't run on into the next cell, as a count after "lot A" would.
  - A date, such as "9 Jan 2027", "January 9th", "08/01/2027" or "15/1". A short year after a month's name and a space has to be from 26 to 39, so the 16 in "9 Jan 16" is loose. So is a day in a cell of its own, and a fraction such as 1/2.
  - A marked price, such as "£8.50", "@ 8", "8.50/kg" or "0.80 each".
  - A size in ounces, pounds, percent, mm, cm or inches.
- **On the cutting sheet, kilograms with decimals can be a pack's size too.** The line stays in the box if it has a loose whole number, and any of these is so. Write it as "Mince 4 x 0.5kg" or "Mince 2.000kg".
  - An x follows that number, as in "4 x Mince 0.5kg".
  - "Of" or an x comes just before the weight, as in "4 packs of 0.5kg".
  - "Each", "pack" or "bag", or a plural, comes just after the weight, as in "4 packs 0.5kg each".
- **Loose names** are found whatever their case, accents, word order, plurals or extra words, and with one slip in a word of five letters or more. The longer name wins, so "rump cap" isn't rump steak, and so does a cut made from trim, so "rump mince" is mince. A label that could still be two things, or that names pork, lamb, mutton, hogget, veal, venison, goat, chicken, turkey or duck, is left for you to choose, and the page offers to remember your choice.
- **A slip never decides between two things.** On either paper, a label that names one thing as it's spelled, and another once a slip is forgiven, is left for you to choose, as "Skirt for pasties" and "rump mnce" are. The page offers to remember your choice. That settles just that name, so "chuck mnce" is still left to choose.
- **A word just after "no" or "without" is passed over** when a name is looked for or remembered, so "Rump no cap" and "Rump no fat" are Rump steak. If you put a name such as "Rump no cap" in the table yourself, labels that say so find it.
- **Waste and other foods** are left for you to choose too. That's a label with salmon, cod, haddock, fish, bacon, ham or gammon, or on the cutting sheet with fat, bones, trim, trimmings or waste. A word that's part of the matching name doesn't count, as in "T-bones", "salmon cut" or a name that you've had remembered. One slip is forgiven in salmon, haddock, bacon, gammon and trimmings, so "Paddock Farm rump" is left to choose as well.
- **A proposal is sure,** leaving aside pieces that aren't cut yet, if the tray has no lot number and only one piece can yield its cut, or if only one of the pieces that can yield it has all the tray's lot numbers. Any other is a guess, and so is one whose tray could be from a piece of unknown primal. So it's a guess even when only one piece can yield the cut, if the tray has a lot number and that piece has another, or none. A cut made from trim isn't guessed at if several pieces can yield it, but left for you to share.
- **A lot number** follows #, "lot", "tag" or "batch", as in "lot 7", "lot7", "lot no. 7", "lot number 7" or "batch code 7". In "tag UK 12", both parts count. Any word that's just four or more digits is one too, unless it's the year after a month's name.
- **A list of lots** counts in full, on either paper. A whole number that follows a lot number, with only "and", "&", "+" or a comma between, is another lot, so "lot 7 and 8" is lots 7 and 8. That's unless it's the weight, a count that's multiplied, or part of a date, as in "lot 7, 8 x 500g" or "lot 7, 9 Jan". In "lot 7 and 8 Jan 9" either number could be the day, so the 8 counts as a lot. A comma needs no space, so "lot 7,8" is two lots, even if you meant a decimal comma. A listed lot under four digits could still be a count of packs, so it's a loose number too. A label keeps its commas, or even its weight, if its lots would read differently without.
- **A correction that would break a match is refused.** Removing a piece frees its trays. A tray that's all from one piece takes its share with it when it's reweighed, and any other keeps its shares.
- **The allowance** for drip and the saw starts at 2%. It decides which tickets are stamped, and is never taken off a figure.
- **A ticket is finished** once its bone and fat are entered, the sheet has a tray, and no tray that's still to place could be its own. While a tray's cut or a piece's primal is unknown, it could be. An uncut piece's ticket is always finished.
- **The finding** reports any overdrawn ticket first. Otherwise it asks for the docket, the cutting sheet, the trays that are still to place, and then the bone and fat. If something is missing then, it's the first of these that fits:
  - "Most of it", or "all of it", is in the pieces that are over the allowance and lose at least twice as much per kilo as the rest, if they hold over half of all that's missing.
  - "It's a little everywhere" if no piece is over the allowance, even in a week of one piece.
  - "Only one rump is over the allowance", with that piece's primal and its part of what's missing, if just one is.
  - "It's spread over several pieces" if two or more are.
- **Mince is never split by what's unexplained,** since that would hide the loss.
- **A new week** keeps the yield table and the allowance.

## Beef, rusk and water

- **Each cut has a "Beef, %"** in the yield table. It's a whole number from 1 to 100, typed with or without "%", and starts at 100. A change counts at once, can be undone, and carries over with the table. It never changes a tray's weight, a share or a match.
- **A tray's beef** is its weight at its cut's percentage, to the nearest gram, with a half going up. A tray with no cut chosen is all beef.
- **Trays are weighed, matched, shared and split by their full weight,** which is what the cutting sheet and the list of unplaced trays show.
- **A ticket's line counts just the beef** in its piece's share. Below 100%, it also gives the percentage and the share's full weight. The ticket's cuts, unexplained weight and stamp follow, and so does the finding, whose weight for trays still to place is their beef.
- **"Rusk and water"** is whatever in the trays isn't beef, placed or not. It's above "Less trays", which is still their full weight. It adds to Missing, and is shown unless it's zero.

These were left open:

- A shared tray's lines add up to its beef exactly, so they can't each be rounded alone. The running total is rounded instead, in the tickets' order, and each line is less than a gram from exact. Two shares of 1.005 at 70% count 0.704 and 0.703. What's still to place has the rest of the beef.
- A guess goes by full weights, as matching does, so a percentage never changes a proposal either.
- The sharing dialog's "Unexplained" is what each ticket will show, so it counts just the beef.

## The cold room, and past weeks

- **A part** that's still hanging has a primal and a weight, and comes off its piece's unexplained weight. Its primal is the piece's own, or one whose cuts the piece can all yield, leaving aside cuts made from trim. Both have to be in the table. A correction or a table edit that would break this is refused. Removing a piece removes its parts.
- **A split by size** goes by each piece's weight less its parts. It's refused if that isn't above zero for a ticked piece.
- **A piece that's "Not cut yet"** is in the cold room whole, at its own weight until you type what it weighs now. It can be marked if its primal is known, and it has no share, no part, and no bone or fat above zero. Its ticket is finished, and takes no bone, fat, part or tray, so it's never proposed and is no rival to a sure match.
- **The summary** has "Brought forward" and "Less cold room", unless they're zero. "Delivered" is this week's docket alone. The allowance, the percentages and the finding go by each piece's whole weight.
- **"New week" closes the week,** finished or not, after giving its finding and what will be carried. Each part and each uncut piece becomes a piece of the new week, in the tickets' order, with its old piece's label. The sample and an empty week are only cleared.
- **A piece that's brought forward can't be reweighed or removed.** One Undo takes back the closing. **After a reload, a wrong carried weight stays, and shows as unexplained.**
- **A closed week never changes.** It keeps its own yield table, allowance and notice of waiting lines. It can be read, printed, or deleted after confirming, which changes no other week.

These were left open:

- Unmarking a piece forgets the weight that was typed for it, and so does emptying that field. Its primal can't be removed from the table while it's marked.
- A week with no trays asks for the cutting sheet, even if every piece is uncut. It can still be closed.
- A week isn't empty if it has anything brought forward. Such a piece is carried again only if it's marked, or has parts.
- If a carried piece's primal leaves the table, it's left for you to choose. It isn't read again from its label, which may name the hindquarter that it came from.
- The sample is never kept, however much of it you've changed.
- Undo and Redo are off while a closed week is open.

## Limits

The paste preview shows how each line was read, but doesn't warn of these.

- Brackets don't make a credit, so "Rump (6.42kg) (£75.76)" is a delivered rump.
- "Net wt 16.42kg" and "Net weight 16.42kg 9 Jan" have another word, so each is a piece whose primal is left to choose.
- "Mince 4 packs 0.5kg" is 0.500 kg, since it has the same shape as "Mince 4 packs 2.000kg". So is "Mince 4 packs 0.5kg per pack".
- "Skirt 620 grs 8.50" is 8.500 kg, since an unknown unit is noticed only if it touches its number.
- "Rump 7 11.80" is 11.800 kg, and "2 x Rump 13.2kg" is one piece.
- "Pasties" alone are Burgers, since that's one slip from "patties" and the label names nothing else.
- "No" covers just one word, so "Rump no tail or cap" and "Rump cap off" are Picanha.
- Other unknown words are passed over, so "Cumberland sausages" are beef. That includes a number in words, so "four packs of 500g" is 0.500 kg.
- A loss within the allowance is "a little everywhere", even if it's all in one side.
- "Lot 7 8", "lot 7 or 8" and "lot 7 and 8A" are just lot 7, and "lots 7 and 8" has no lot. A label that was saved as "lot 7 8", without the comma that was pasted, stays so.
- "Lot 12 A" and "lot 12X4" are lot 12. The 4 is then a loose number, so that line needs its weight in kg with decimals.
- A count that reads as part of a lot or a date isn't noticed, as in "lot A 4 packs of 500g".

Past weeks share about 5 MB of the browser's storage with this one. A week the size of the sample takes 9 KB, so that's about ten years of them. Each change saves them all, which adds about a tenth of a second at 400 weeks. If a save fails, the page says so, and deleting old weeks makes room.

## The code

site/src/rules has the types and plain functions, site/src/desk.stet has the saved form and its history, site/src/drafts.stet has what's in the paste boxes, site/src/shown.stet says whether this week or a closed one is on show, and site/src/views draws them.

The page uses Stet's look, data_table, undo, icons, dialog, toasts, tabs, menus, tooltips, shortcuts and MultiSelect. It leaves out these:

- data_table for the tickets, the paste preview and the sharing and closing dialogs, which are short fixed forms with nothing to sort, and shouldn't turn into cards on a phone.
- data_table's grid, since a tray's row needs a menu and buttons that work with one tap.
- sortable, since a tray can belong to several pieces at once, which a board can't show.
- uploads, since both papers are pasted.
