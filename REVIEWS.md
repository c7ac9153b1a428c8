# Reviews

Bugs 1 to 5 have since been fixed. What was left for the owner to decide is unchanged.

## 9 January 2027, at c3dff50

I read the rules, the file readers and the views, and worked the built site in Chromium. I tried
taking approvals back in several orders, backdated changes, reused codes, two tabs, full storage,
reloads, double clicks in many window sizes, and a phone in Portuguese. The files had odd codes and
names, stray quotes, UTF-16, repeated rows and the year 9999. With 6,000 households and 4,800
requests, a load, an approval and a take-back each took 5 to 6 seconds.

### Bugs

Each starts from the sample town. The rows are for a file of requests with these headings:

    date,household,kind,person,income,other_household,name,born

**1. A backdated approval gives one person's approved income to another, and costs a household its
transfer.** Load this row, which is Elaine Cardoso's income, and approve it:

    2026-12-01,H13,income,P35,2000,,,

Then load these, and approve their bundle:

    2026-10-01,H13,exit,P35,,,,
    2026-11-01,H14,birth,P35,,,Bia Ribeiro,

- *Right:* the second bundle is blocked. Elaine can't have an income after she has left, and
  README.md says that a request "that would make an approved change impossible is blocked". SPEC.md
  says that a person's income moves with them, and nobody gave one for Bia.
- *Seen:* it's Ready, with no notice. The preview has Ribeiro losing eligibility in December, with
  no request that explains it. Once it's approved, Months has Ribeiro losing eligibility at
  R$160.00 → R$560.00, because "Bia Ribeiro's income becomes R$2,000.00". She's a month old.
- An approved exit does the same. With `2026-12-01,H13,exit,P35,,,,` as the first row, and Bia born
  into H13, the baby "leaves the registry" on 1 December.

**2. Two approvals can each refuse to be taken back until the other is.** Put right Kátia Gomes's
birthday, in the only way that keeps her code. With "New request", have Teixeira (H16) file her exit
for 1 May 2026. Then have it file a new member for 2 May 2026: code P42, Kátia Gomes, born
5 November 1998, income 0. Approve the two, which is No. 6, and try to take it back.

- *Right:* it's taken back. The ticket says that any approval can be, and nothing relies on this
  one. It's the newest, so without it the registry is just the sample's.
- *Seen:* it's refused: "'Kátia Gomes's income becomes R$300.00' is approved for July 1, 2026. It
  would fall on Kátia Gomes, who would still have that code. Take back No. 3 (#3 #4 #5 #6 #9)
  first." No. 3 is refused too, with "Take back No. 6 (#29 #30) first." After a reload there's no
  Undo either.
- The second approval in bug 1 is also refused, because Elaine's own income "would fall on Elaine
  Cardoso".

**3. A second tab's hold drops a document that a bundle is held for.** Open Ferreira's bundle (#19
and #20) in two tabs, and press "Hold for documents" in both. In the first, tick "Custody order" as
well, and press "Put on hold". Then press "Put on hold" in the second.

- *Right:* the second tab is told that the bundle has changed, or the hold keeps all three
  documents. README.md says that a hold ends only by "Documents received".
- *Seen:* neither tab is warned, and both now say "On hold until the family brings: Birth
  certificate and Proof of income." Only the older row in Decisions still has the custody order.

### For the owner to decide

I saw each of these. They look deliberate, but could hurt someone. README.md names the first six.

- **A take-back can leave a household with an income that it never gave.** Teixeira gives Kátia
  R$1,500 from 1 September 2026, and it's approved. Take back No. 3, her move there. Gomes now has
  that income, and goes to R$1,040.34 a person. The dialog doesn't mention it.
- **A name that's spelled otherwise is counted twice.** "Elaine S. Cardoso", with Elaine Cardoso's
  birthday, is Ready as a new member of Araújo.
- **Halves of a move that are a year apart are Ready,** so a mistyped year delays the move by a year.
  There's only a line of small print.
- **Three moves on one day are blocked** if they're filed last first, though another order works.
- **A date in 9999 is approved without a warning,** and Households and Months then open on that year.
- **There's no backup.** Loading families and then reloading loses the queue and the decisions.
- **A row's name and birthday aren't compared with its code.** `2026-12-01,H13,exit,P36,,,Elaine
  Cardoso,1985-03-13` loads with no remark, as the exit of Laura, who is P36. The bundle shows only
  Laura's name.
- **A file of bands whose dates are headed `start`, and not `from`,** replaces the first set, back to
  the opening. The page says "First set", and lists who gains, but not that it ignored a column.
- **An income of `218.005` is read as R$218,005.00,** even in a file in English.

## 9 January 2027, a second look, at dd12dc6

I worked the built site in Chromium, where the first review hadn't. I tried halves of a move in
separate files, a failed save with a second tab open, damaged saved work, coming Back to a stale
page, changing language with unsaved work, dates and bands typed key by key, the downloads, and
files with shifted cells or odd line ends.

I also loaded 175 random changes, one at a time, into five small towns with dated bands, leap-day
birthdays and other time zones. Which were Ready, and the downloaded households and account, all
matched a model of my own. With 1,000 households, neither 12,000 requests nor one bundle of 600 made
any step take over 5 seconds.

### Bugs

Each starts from the sample town. Their numbers go on from the first review's.

**4. Undo in a tab that couldn't save erases the approvals that another tab has saved.** Make this
file of families. At 2.5 MB it's within Setup's limit, but is more than the browser will save.

    { echo household,person,name,born,income
      seq 60000 | sed 's/.*/H&,P&,Person &,1980-01-01,400/'; } > big.csv

Load it, and the page rightly says that it couldn't save. Open a second tab, which has the sample,
and approve Silva's bundle and Ferreira's. Both are still there after that tab is reloaded. Then
press Undo in the first tab, to be rid of the big file.

- *Right:* the two approvals stay. README.md says that Undo lasts only until "another tab saves",
  and with a small file it does.
- *Seen:* Undo works, and neither tab says anything. The second goes from 11 requests back to 19,
  and Decisions loses Nos. 6 and 7. It has no Undo, and Redo in the first brings back only the big
  file, so the approvals are gone for good.
- It needs no big file. An approval that failed to save while storage was full for a moment, and is
  undone after a second tab has saved, erases that tab's work too.

**5. A new household loses its name if the other half of the move is loaded first, and a second
family can then take its code.** Each file has these headings:

    date,household,household_name,kind,person,other_household

Load Teixeira's file and then the new household's, or choose both at once in that order:

    2026-12-01,H16,,move_out,P42,H18
    2026-12-01,H16,,move_out,P43,H18

and

    2026-12-01,H18,Gomes (Kátia),move_in,P42,H16
    2026-12-01,H18,Gomes (Kátia),move_in,P43,H16
    2026-12-01,H18,Gomes (Kátia),responsible,P42,

Approve the bundle. Then load a third file, which gives that code to another new household:

    2027-01-05,H14,,move_out,P39,H18
    2027-01-05,H18,Ribeiro (Diego),move_in,P39,H14

- *Right:* H18 is "Gomes (Kátia)", and the third file is refused. README.md says that a new
  household can be given a `household_name`, and that "a second name for one household's code" stops
  a file. Both hold if the first two files are loaded the other way round.
- *Seen:* the name is dropped with no remark. The household is just "H18" in the queue, in Months
  and in the download, and nothing can rename it. The third file loads, and is Ready. Once it's
  approved, Diego lives with Kátia and her son, who lose eligibility at R$150.00 → R$226.67.

### For the owner to decide

I saw each of these. None breaks a stated rule, but each could hurt someone.

- **An unquoted `1,518.00` can load as R$1.00,** if the row is also a comma short. Under the sample's
  headings, `2026-12-01,H12,,income,P32,,1,518.00,,` would make Araújo eligible. The `518.00` falls
  under `name`, which is ignored.
- **Ditto marks swallow a request.** If two neighboring rows have just `"` as their note, the second
  becomes the first one's note. That's valid CSV, and the page counts one request fewer.
- **The form and a file can give one code to two households.** The form gave H18 to a new household,
  Costa. A file's newcomer to its own H18, with no `household_name`, was then Ready to join Costa.
- **`H01` and `h01` are two households** in a file of families, even with one name, and there's no
  warning. One Silva with no income was eligible apart from another with R$2,000.
- **Of two files with one name, only the last is kept,** even if they're chosen together. That suits
  a mended file, but not a `pedidos.csv` from each of two households.
- **One baby filed by two households, under two codes, is two Ready bundles,** and neither mentions
  the other. Whichever is approved first gets the baby, and only then is the other blocked.
- **A correction isn't listed in Decisions.** Take back No. 4, correct #7 to R$430 and approve it.
  No. 4's row then opens the new approval, and no screen shows the R$1,621 that it had approved.
- **Only the queue says that saved work couldn't be read.** Households, Months and Decisions show
  the sample town in its place with no notice.
