# Cutting Room Weight Check

A butcher's form that matches delivered sides and primals against the trays that reached the counter, and shows whether the week's missing weight is a little everywhere or all in one rump. It runs in the browser with no server, and opens on a sample week.

It's written in Stet, whose pages are experimental. It has only been tried in Chromium.

    stet run --watch    # serves it on port 8080
    stet test           # some tests need Chromium
    stet prove
    stet release        # writes the site to site/dist

## Using it

1. **Docket.** Press "Start my own week" and paste the supplier's lines. A preview shows how each will be read. A line that can't be read stays in the box, with the reason.
2. **Cutting sheet.** Paste the trays. The page proposes a piece for each, and says why. Confirm the sure matches together, and look over the guesses. Share the mince by typing weights, or split it equally or by size of piece.
3. **Tickets.** Enter each piece's bone and fat. Its unexplained weight is at the foot. Printing gives the summary, the tickets and any unplaced trays.

The **Yield table** says what each primal can yield, and what other names things go by. Every change is saved in the browser, and can be undone until you reload or another tab changes the form.

## The rules, and what's proved

These are proved for every input, in site/src/rules:

- **Every ticket adds up.** Cuts, bone, fat and unexplained weight equal the delivered weight. Each piece has a ticket, whose cuts are just the shares put down to it. No gram of a tray is on two tickets, and no placed gram is left off them.
- **A negative figure is always flagged,** in that its ticket is classed as overdrawn. Drawing the stamp is only tested.
- **A tray's shares never exceed what it weighed,** whatever is corrected afterward. A suggested split adds up to the tray exactly.
- **No tray is ever matched to a piece that the table says can't yield it,** even after the table, a primal or a cut is changed. A match succeeds exactly when the table allows it.
- **A refused match or sharing changes nothing,** and one that succeeds changes no other tray or piece.
- **The finding never blames missing weight on a piece that's within the allowance.** A finished week, with no ticket overdrawn, is "a little everywhere" exactly when something is missing and every piece is within it.
- **When just one piece of such a week is over the allowance, the finding blames that piece.** It's "several pieces" only when two or more are over.
- **No pasted line is lost in reading.** The lines that are read and those that are left out come to the number that weren't blank.

These are only tested: reading weights and names, the proposals, the wording of refusals, the week's totals, when the finding is "most of it", its figures and wording, the findings for unfinished and overdrawn weeks, all that the page draws and prints, undo, saving, two tabs at once, and that nothing panics. Nobody in the trade has checked the standard yield table.

## Decisions that the brief left open

- **Weights** are metric, in whole grams, up to 500 kg. On a pasted line, the weight is the number with kg or g after it. Failing that, it's the only number with decimals, or else a whole number under 100 in a spreadsheet's last cell. So a lone price with no currency sign is read as kilograms, as the preview shows. Totals, credits and pounds are left out.
- **Packs** in grams are multiplied by a count just before or just after their size, with x, X or × and any spacing. So "4 x 500g" and "500g x 4" are each one tray of 2 kg, and the label keeps both figures. "850g x 4" always means four packs, even if you meant four steaks in one. A count elsewhere on the line, as in "500g packs x 4", is only part of the name.
- **A doubtful count keeps its line in the box.** With kilograms the count has to come first, since "2.140 x 8" could be eight trays, or eight steaks on one. A count on both sides of the weight is refused too, and so is a count of packs in grams that could be a lot number, or isn't a plain number.
- **Grams beside a bare number with decimals** keep their line in the box, since the 2.400 in "Burgers 150g 2.400" could be the tray's weight or its price. A marked price, such as "£8.50" or "@ 8.50", is passed over, and so is a bare one beside a weight marked kg.
- **Loose names** are found whatever their case, accents, word order, plurals or extra words, and with one slip in a word of five letters or more. The longer name wins, so "rump cap" isn't rump steak, and so does a cut made from trim, so "rump mince" is mince. A label that could still be two things, or that names another meat, is left for you to choose, and the page offers to remember your choice.
- **A proposal is sure** if only one piece can yield the cut, or only one such piece has the tray's lot number. Any other is a guess. A lot number follows #, "lot", "tag" or "batch", or has four or more digits.
- **A correction that would break a match is refused.** Removing a piece frees its trays. A tray from one piece takes its share with it when it's reweighed.
- **The allowance** for drip and the saw starts at 2%. It decides which tickets are stamped, and is never taken off a figure.
- **The finding** waits until every tray is placed and all bone and fat is entered. If something is missing then, it's the first of these that fits:
  - "Most of it", or "all of it", is in the pieces that are over the allowance and lose at least twice as much per kilo as the rest, if they hold over half of all that's missing.
  - "It's a little everywhere" if no piece is over the allowance, even in a week of one piece.
  - "Only one rump is over the allowance", with that piece's primal and its part of what's missing, if just one is.
  - "It's spread over several pieces" if two or more are.
- **Mince is never split by what's unexplained,** since that would hide the loss.
- **One week is kept at a time.** A new week keeps the yield table and the allowance, and the printout is the record of the old one.

## The code

site/src/rules has the types and plain functions, site/src/desk.stet has the saved form and its history, and site/src/views draws it.

The page uses Stet's look, data_table, undo, icons, dialog, toasts, tabs, menus, tooltips, shortcuts and MultiSelect. It leaves out these:

- data_table for the tickets, the paste preview and the sharing dialog, which are short fixed forms with nothing to sort, and shouldn't turn into cards on a phone.
- data_table's grid, since a tray's row needs a menu and buttons that work with one tap.
- sortable, since a tray can belong to several pieces at once, which a board can't show.
- uploads, since both papers are pasted.
