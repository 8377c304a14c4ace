# Mark Each Answer Once

Short-answer quizzes for a class. Answers that match apart from capitals and spacing go in one pile, and the teacher marks each pile once, largest first and without names. The teacher can also join piles that mean the same, and separate them again. After the release a student can appeal, and the ruling reaches everyone in their pile. If a question turns out to be faulty, the teacher can give all its piles full marks in one step. NOTES.md has the rules.

## Trying it
It's written in Stet, and needs Node 22.15 or later.

    ADMIN_EMAIL=you@example.com ADMIN_PASSWORD='a long password' stet run --watch

1. Open http://127.0.0.1:8081 and sign in with those. The admin is a teacher, and makes others teachers under People. Only admins can disable an account, and they can demote or disable each other.
2. Start a class, write a quiz and open it.
3. In a private window, create a student's account, and join with the class's code. The mail that confirms an address is printed in the terminal.
4. Hand in, close the quiz, tick any piles to join, mark them with the number keys, release, and appeal.

`stet test` runs the tests, and `stet prove` the proofs. In src/, start with state.stet for the data and its rules, access.stet for who may see what, matching.stet for which answers match, joins.stet for joining, and rulings.stet for corrections and full marks. The page is in site/src/.

## What's proved
An answer's *wording* is what's left without its capitals and spacing, so a joined pile has several. A *ruling* is a teacher's decision on an appeal, or a correction after the release.

These hold for every change that the server can make, and are also checked as each is saved:
- A quiz isn't released until every answer that isn't blank has a mark. A marked pile never becomes unmarked, and a release is never undone.
- All the wordings in a joined pile have the same mark, or all have none.
- A pile, matched or joined, has at most one open appeal. Only a student who is in that pile and in the class can make it, and only after the release. It ends only in a ruling that sets the whole pile's mark and doesn't lower it.
- A student appeals each answer at most once, and every appeal starts open.
- After the release, a mark changes only by a ruling, which has a reason. A ruling "on appeal" closes an appeal of that pile, and a pile isn't corrected while its appeal is open.
- Only a class's teacher changes it, its quizzes, its marks or its joins, though a deadline can close a quiz. Piles are only joined or separated while the quiz is closed. No mark is set above the question's worth, or before the quiz has closed.
- A student hands in only their own paper, in their own class, while the quiz is open and before its deadline. A paper has one answer for each question. Papers aren't removed, and an opened quiz's questions don't change.
- Only a teacher sets someone else's name.

Those rules are about changes, so they don't vouch for data that was saved by another version. Two are also checked on that data: a new build doesn't start if it can't find the mark for an answer in a released quiz, or if a joined pile's marks differ.

These are proved of what the server saves and works out, in src/agreement.stet, marking.stet, joins.stet, rulings.stet, results.stet and matching.stet:
- A paper is saved with the answers that were sent, once their zero-width spaces have been dealt with.
- Giving a mark sets that pile's and no other's. Giving the rest 0 touches only unmarked piles that the teacher named, and a comment moves no mark.
- Before any join, each answer that isn't blank is gathered into one pile, with all the answers that have its wording and no others.
- A join makes one pile of just those that were picked, with a mark that one of them had, if any did. It changes no other pile's mark, and no appeal. Before the release, a mark that was given only changes to one that the teacher chose.
- After the release, a join lowers no mark. Each wording keeps its comment and rulings, and one that rises gains just a correction from its own mark, with the teacher's reason.
- A separation takes out just that wording, and changes no mark, comment, ruling or appeal.
- Once a quiz has closed, its teacher's list has just the piles that someone is in, each with all its wordings, largest first by the sizes that are shown. While it's being marked, the release succeeds just when all of those have a mark.
- A student has no results before the release. After it, the results of one who handed in have every question, their own answer, and its wording's mark, comment and rulings. Their total is the sum of those marks.
- Students whose answers match have the same mark, comment and rulings in their results, and those whose answers were joined have the same mark. That's the mark on the teacher's pile, and the gradebook has the student's own total.
- After a ruling, the results of each student in the pile have the new mark and the reason. No other answer's mark moves.
- Giving a question full marks lowers no mark, moves none on another question, and changes no comment, earlier ruling, join or appeal. A refusal changes no mark.
- After full marks, each answer to that question that was below its worth, and not blank, has one more correction in its student's results: from their own mark up to full marks, with the reason. Every other answer keeps its mark, comment and rulings.

These secrets are proved, refusals included, in src/secrets.stet:
- A student's list of classes, their screen for a quiz, and the replies when they hand in or appeal give away none of these: anyone else's paper; who else appealed, or what they argued; which wordings are joined; another wording's mark, comment or rulings; any mark before its release. They do show whether the student's own pile, joined or not, has an open appeal, and their own wording's comment and rulings.
- An open quiz's four screens for its teacher (questions, piles, results and appeals) depend on how many papers it has, and not on whose they are or what's in them.

This is proved of accounts, in src/people.stet and main.stet:
- A request to disable or enable an account, or to withdraw an invitation that's disabled, succeeds only for an admin. No other code calls Stet's functions for disabling, enabling or removing an account.

Where the proofs stop:
- They take on trust Stet's store and its accounts, that sign-in finds the right user, and how an answer loses its zero-width spaces and is reduced to its wording.
- They cover how results, piles and totals are worked out. That these then reach the student or the teacher in full is only tested. A student who has been removed from the class is sent no results, and so no reasons.
- They say nothing of a panic, or of how long a reply takes. Apart from the release, they don't say that an allowed change succeeds.
- The proofs of secrets cover only the calls that are named above.
- Several rely on three rules from the first list: a paper has one answer for each question, a student appeals each answer at most once, and a joined pile has one mark.

## What's only tested
- Which answers have the same wording. That's tried on drawn answers in several scripts and kinds of spacing, on each letter's capital and small form, and on each character that the page takes for blank.
- That allowed steps succeed, and the figures on the teacher's screens: sizes, blanks, progress, the order of ties, each question's tally and the list of appeals. src/agreement.tests compares those with a plain model, through drawn quizzes. Scenes cover a pile's spellings and a removed student's total.
- That a comment is saved as it was typed and outlasts a change of mark before the release, and that giving the rest 0 reaches all of the rest.
- That only a class's own teacher can read its list of students, piles, totals and appeals.
- That a joined pile is listed once, which comment it takes before the release, and which piles are suggested. Likewise, that a join or a separation is refused from a screen that's out of date, and that an open appeal stops a separation, or a join of unequal marks.
- The figures that a teacher is told before giving full marks, and that it's refused if that question's marks have moved since, or if nothing would rise.
- That no other call gives away the secrets above, and that none tells a student a model answer early. Likewise, that a teacher can't tell who wrote what while marking, even after reopening for two late students, or which of a pile appealed. src/secrets.tests plays each scene with two different secrets, and compares the replies. The mutations for which it can't make up arguments are sent by hand.
- That inviting a disabled account again is refused, and that someone who is disabled is signed out and can't sign in.
- Everything on the page, including that typing outlasts interruptions, that a release waits for the marks on the screen to be saved, and that a slow join leaves other piles ticked.
- That signing out and choosing a password each ask before they erase unsent work, and then leave none on the device. The compiler does check that the button that asks is the page's only way to sign out.
- That each screen keeps a question's lines and spaces, and that messages leave Clear and Join free. Those are measured in Chromium.
- The number of students who haven't handed in, which closing gives.
- Screens that are out of date, two people at once, lost replies, crashes and restarts.
- The built server, with 120 students and 50 questions, and on a quiz that was saved before piles could be joined.

## Which answers match
Two answers match if they differ only in capitals and spacing, so "x + 1" matches "X+1". A teacher sees each spelling in a pile. They can join piles, but can't split answers that match, even "CO" and "Co", or "a trophy" and "atrophy".

A gap between two digits does count, so "1 000" and "1000" make two piles. So do punctuation, accents and other marks, such as a curly apostrophe or a soft hyphen. Capitals are Unicode's, and not any one language's. So "KIR" matches "kir", but the Turkish "İzmir" doesn't match "izmir", nor "ılık" "ILIK".

Zero-width spaces are taken out of an answer as it's handed in, and a Persian half-space becomes a hair space.

## Limits
No name is shown beside an answer or an appeal, but someone who sets out to can work some out:
- If a quiz is reopened and only one student hands in or changes their paper, the piles that grow are that student's answers. The page warns of this before reopening.
- A teacher who removes all but one student for a while knows whose any new paper or appeal is.
- After the release, the totals can show a teacher who wrote what, and so who appealed, in a class of any size. A short quiz makes that easier, and so does watching the totals as a ruling lands.
- Separating a joined pile shows its teacher which wording a decided appeal came from.
- Comments and reasons reach students as they were typed, even if they name another wording.
- A student can see that their pile has been appealed, and that a ruling was on appeal. In a class of two, that tells them who is in it.
- The server's log has the account and the time of each hand-in and appeal, though not their words. That matters if a teacher runs the server.

Unsent work can be lost without a question in two ways:
- A session may expire, or be ended by a change of password elsewhere.
- If the sign-in that follows someone's own reset can't get through, a reload or "Continue as a visitor" may lose their unsent work.

The other limits are these:
- In the card's "1 of 2 handed in", a removed student's paper can stand in for a missing one.
- The piles show the model answer, so they don't belong on the projector.
- A mark, a comment or a ruling from a screen that missed a join or a separation goes to the pile as it now is.
- An appeal or a correction may need a second press if the mark changed while that screen was open.
- Full marks for a question waits until the teacher has ruled on that question's appeals.
- A student gets no second appeal when a mark is lowered, and one who has been removed from the class is sent no results or reasons.
- Nobody can take over a disabled teacher's class.

## Ready-made parts
The page uses Stet's look, data_table, sortable, dialog, tabs, menus, toasts, tooltips, shortcuts, relative_time, avatar and icons. It leaves out panes, since the list of questions beside the piles needs no resizing, and has to become a row on a phone. Piles to join are picked with plain tick boxes, and not combobox's MultiSelect, so that each is picked beside its size, mark and spellings.

## Putting it online
Stet's pages are experimental. For a hosting service, run `stet release --verify --target x86_64-linux-gnu` and then `stet deploy docker`, which adds a Dockerfile and out/backup. Ship everything in out/, and give it these settings. `stet doc DEPLOY BACKUPS` has the rest.
- HOST=0.0.0.0 serves other machines, and PORT is 8080 by default. HOSTS lists the names that people call it by, separated by commas, such as notes.example.com or a router's nas.lan or nas.fritz.box. The server refuses any other, apart from an address or a local name such as localhost.
- STET_BEHIND_PROXY=https says that a proxy in front of it handles TLS. With no proxy, as on a local network, set it to `none`. Passwords and cookies then travel unencrypted.
- DATA is the folder that it saves in, which has to be on a disk that lasts. After the first start, set DATA_THERE=1, so that it won't start empty if that disk is missing. Back it up with `out/backup --from FOLDER --to NEW_FOLDER`, and never with cp.
- ADMIN_EMAIL and ADMIN_PASSWORD add an admin. Use an address that's yours, since its mail can reset the password. If no admin can sign in, a new address adds another.
- SMTP is the mail relay's HOST:PORT, and SMTP_LOGIN is user:password@HOST if it needs a login. MAIL_FROM is the sender's address, and SITE_URL is where a mail's links lead.
