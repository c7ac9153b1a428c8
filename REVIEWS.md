# Reviews

## 9 January 2027, at c3dff50

I read the rules, the file readers and the views, and worked the built site in Chromium. I tried
taking approvals back in several orders, backdated changes, reused codes, two tabs, full storage,
reloads, double clicks in many window sizes, and a phone in Portuguese. The files had odd codes and
names, stray quotes, UTF-16, repeated rows and the year 9999. With 6,000 households and 4,800
requests, a load, an approval and a take-back each took 5 to 6 seconds.

### Bugs

Each starts from the sample town. The rows are for a file of requests with these headings:

    date,household,kind,person,income,other_household,name,born

**1. A backdated approval gives one person's approved income to another, and costs a household its
transfer.** Load this row, which is Elaine Cardoso's income, and approve it:

    2026-12-01,H13,income,P35,2000,,,

Then load these, and approve their bundle:

    2026-10-01,H13,exit,P35,,,,
    2026-11-01,H14,birth,P35,,,Bia Ribeiro,

- *Right:* the second bundle is blocked. Elaine can't have an income after she has left, and
  README.md says that a request "that would make an approved change impossible is blocked". SPEC.md
  says that a person's income moves with them, and nobody gave one for Bia.
- *Seen:* it's Ready, with no notice. The preview has Ribeiro losing eligibility in December, with
  no request that explains it. Once it's approved, Months has Ribeiro losing eligibility at
  R$160.00 → R$560.00, because "Bia Ribeiro's income becomes R$2,000.00". She's a month old.
- An approved exit does the same. With `2026-12-01,H13,exit,P35,,,,` as the first row, and Bia born
  into H13, the baby "leaves the registry" on 1 December.

**2. Two approvals can each refuse to be taken back until the other is.** Put right Kátia Gomes's
birthday, in the only way that keeps her code. With "New request", have Teixeira (H16) file her exit
for 1 May 2026. Then have it file a new member for 2 May 2026: code P42, Kátia Gomes, born
5 November 1998, income 0. Approve the two, which is No. 6, and try to take it back.

- *Right:* it's taken back. The ticket says that any approval can be, and nothing relies on this
  one. It's the newest, so without it the registry is just the sample's.
- *Seen:* it's refused: "'Kátia Gomes's income becomes R$300.00' is approved for July 1, 2026. It
  would fall on Kátia Gomes, who would still have that code. Take back No. 3 (#3 #4 #5 #6 #9)
  first." No. 3 is refused too, with "Take back No. 6 (#29 #30) first." After a reload there's no
  Undo either.
- The second approval in bug 1 is also refused, because Elaine's own income "would fall on Elaine
  Cardoso".

**3. A second tab's hold drops a document that a bundle is held for.** Open Ferreira's bundle (#19
and #20) in two tabs, and press "Hold for documents" in both. In the first, tick "Custody order" as
well, and press "Put on hold". Then press "Put on hold" in the second.

- *Right:* the second tab is told that the bundle has changed, or the hold keeps all three
  documents. README.md says that a hold ends only by "Documents received".
- *Seen:* neither tab is warned, and both now say "On hold until the family brings: Birth
  certificate and Proof of income." Only the older row in Decisions still has the custody order.

### For the owner to decide

I saw each of these. They look deliberate, but could hurt someone. README.md names the first six.

- **A take-back can leave a household with an income that it never gave.** Teixeira gives Kátia
  R$1,500 from 1 September 2026, and it's approved. Take back No. 3, her move there. Gomes now has
  that income, and goes to R$1,040.34 a person. The dialog doesn't mention it.
- **A name that's spelled otherwise is counted twice.** "Elaine S. Cardoso", with Elaine Cardoso's
  birthday, is Ready as a new member of Araújo.
- **Halves of a move that are a year apart are Ready,** so a mistyped year delays the move by a year.
  There's only a line of small print.
- **Three moves on one day are blocked** if they're filed last first, though another order works.
- **A date in 9999 is approved without a warning,** and Households and Months then open on that year.
- **There's no backup.** Loading families and then reloading loses the queue and the decisions.
- **A row's name and birthday aren't compared with its code.** `2026-12-01,H13,exit,P36,,,Elaine
  Cardoso,1985-03-13` loads with no remark, as the exit of Laura, who is P36. The bundle shows only
  Laura's name.
- **A file of bands whose dates are headed `start`, and not `from`,** replaces the first set, back to
  the opening. The page says "First set", and lists who gains, but not that it ignored a column.
- **An income of `218.005` is read as R$218,005.00,** even in a file in English.
