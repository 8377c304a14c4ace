# Mark Each Answer Once

This is a web app for setting a class short-answer quizzes, and marking them quickly and fairly. Answers that match apart from capitals and spacing go in one *pile*, and the teacher marks each pile once, largest first and without seeing names. Once the results are released, a student can appeal, and the ruling reaches everyone in their pile.

A teacher can also join piles that mean the same, correct a released mark, or give everyone who answered a faulty question full marks.

## Your first quiz
You need Stet, and Node 22.15 or later. Start the server from this folder, and wait until it says "Open http://127.0.0.1:8081". It keeps its data in the folder data/.

    ADMIN_EMAIL=admin@example.com ADMIN_PASSWORD='a long password' stet run --watch

1. **Start a class.** Open that address, and sign in with that email and password. You're the admin, who is a teacher and can make others teachers under People. Press New class, name it "Geography", and press Create class. Note the code that's shown under its name.
2. **Write a quiz.** Press New quiz. Give it the title "Capitals", ask "What's the capital of France?", and set Marks to 2. Press Save draft, then Open for answers, and then Open quiz.
3. **Answer as Ann.** Open the same address in a private window, and press Create an account. Enter her email and name from the table below, with "a long password", and press Join. No mail is sent, so copy the code that's printed in the terminal into the form, and press Join again. Next press Join a class, enter the class's code, and press Join. Open Capitals, type her answer, and press Hand in.
4. **Answer as Bo, and then as Cy.** Press Sign out in the private window before each, and do the same for them. Leave Cy signed in.

   | Name | Email | Answer |
   |-|-|-|
   | Ann | ann@example.com | Paris |
   | Bo | bo@example.com | Pariss |
   | Cy | cy@example.com | pariss |

5. **Mark the piles.** The teacher's window now says "3 of 3 handed in". Press Close and mark, and you'll see two piles: "Pariss" with 2 answers, also typed as "pariss", and "Paris" with 1. Press the 0 key to mark the first, and the 2 key to mark the second. Press Release results, and then Release now.
6. **Appeal.** Cy's window now says "You scored 0 out of 2". Press Appeal, type "Only the spelling is wrong.", and press Send appeal.
7. **Rule on it.** As the teacher, open the Appeals tab and choose Raise to 1. Give the reason "It's the right city.", and press Rule on the whole pile.

The Results tab now gives Ann 2 / 2, and Bo and Cy 1 / 2 each. Cy sees "Raised from 0 to 1 on appeal" with your reason. So does Bo when he signs in, though he never appealed.

## What's proved
`stet prove` shows that the following hold for every input. An answer's *wording* is what's left of it without capitals and spacing, so a joined pile has several. A *ruling* is a decision on an appeal, or a correction after the release.

**Papers are the students' own.** A student can hand in only their own paper, in their own class, while the quiz is open and before its deadline. It's saved as it was sent, apart from zero-width spaces, and is never removed. An opened quiz's questions don't change.

**The same answer gets the same mark.** Students whose answers match, or have been joined, are shown the same mark, which is the one on the teacher's pile. Marking a pile changes no other. A student's total is the sum of their marks, and the teacher is shown the same total.

**Marking is finished before a student sees it.** A closed quiz's teacher is shown just the piles that someone is in, largest first, and can release it just when all of those have a mark. Students have no results until then, and a release is never undone. Only a class's own teacher changes its quizzes, marks or joins, though a deadline can close a quiz. No mark is set above the question's worth.

**A released mark changes only by a ruling.** Once an appeal is decided or a pile is corrected, the results of each student in that pile have the new mark and the reason, and no other answer's mark moves. Giving a question full marks raises just those of its answers that were below that and not blank, and only they get the reason.

**An appeal never lowers a mark.** Only a student in a pile can appeal it, only after the release, and only once. A pile has at most one open appeal, and isn't corrected meanwhile. The appeal ends only in a ruling on the whole pile, which keeps its mark or raises it.

**Joining touches only the piles that were picked.** The joined pile takes a mark that one of them had, if any did. Before the release, a mark that was given only changes to one that the teacher chose. After it, no mark is lowered, and each wording keeps its comment and rulings. Separating a wording changes no mark, comment, ruling or appeal.

**Students aren't shown each other's work.** Their list of classes, their screen for a quiz, and the replies when they hand in or appeal don't depend on anyone else's paper or argument, on who else appealed, on what's joined, on another wording's mark, or on any unreleased mark. They do show whether the student's own pile has an open appeal. While a quiz is open, its teacher's four screens for it depend on how many papers there are, and not on whose they are or what's in them.

**Only an admin can disable or enable an account,** or withdraw an invitation that's disabled. Only a teacher can set someone else's name.

The proofs take on trust Stet's store and accounts, and the code that works out an answer's wording. They say nothing of panics or speed, or that an allowed step succeeds, apart from the release. They're about the changes that this version makes, so they don't vouch for data that another one saved. But the server won't start on data in which a released answer has no mark, or a joined pile's marks differ.

## What's only tested
`stet test` runs the tests, which take several minutes, and `--scripts` adds those of the built server.

Which answers have the same wording is only tested, on generated answers in several scripts. So is the fact that allowed steps succeed, that results reach a student in full, and that the teacher's counts and tallies are right. For those, generated quizzes are played on the server and on a plain model, and the two are compared.

It's also only tested that nobody but a class's teacher can read its students, piles, totals and appeals, that a teacher can't tell who wrote or appealed what, that no student sees a model answer early, and that the remaining calls keep the secrets above. Most of those tests play a scene twice with different secrets, and compare the replies.

Everything on the page is only tested, including the example above, and that typing outlasts interruptions and isn't erased at a sign-out without asking. So are comments, suggested joins, that "Give 0" reaches every pile that's left, the refusals of a join or of full marks, and keeping a disabled account out. The tests also cover screens that are out of date, people acting at once, lost replies, crashes, data from an older version, and a class of 120 with 50 questions.

## Which answers match
Two answers match if they differ only in capitals and spacing, so "x + 1" matches "X+1". A teacher sees each spelling in a pile. They can join piles, but can't split answers that match, even "CO" and "Co", or "a trophy" and "atrophy".

A gap between two digits does count, so "1 000" and "1000" make two piles. So do punctuation, accents and other marks, such as a curly apostrophe or a soft hyphen. Capitals are Unicode's, and not any one language's. So "KIR" matches "kir", but the Turkish "İzmir" doesn't match "izmir", nor "ılık" "ILIK".

Zero-width spaces are taken out of an answer as it's handed in, and a Persian half-space becomes a hair space.

## Limits
No name is shown beside an answer or an appeal, but someone who sets out to can work some out:
- If a quiz is reopened and only one student hands in or changes their paper, the piles that grow are that student's answers. The page warns of this before reopening.
- A teacher who removes all but one student for a while knows whose any new paper or appeal is.
- After the release, the totals can show a teacher who wrote what, and so who appealed, in a class of any size. A short quiz makes that easier, and so does watching the totals as a ruling lands.
- Separating a joined pile shows its teacher which wording a decided appeal came from.
- Comments and reasons reach students as they were typed, even if they name another wording.
- A student can see that their pile has been appealed, and that a ruling was on appeal. In a class of two, that tells them who is in it.
- The server's log has the account and the time of each hand-in and appeal, though not their words. That matters if a teacher runs the server.

Signing out asks before it erases unsent work, but the page can't always ask:
- A session that expires, or is ended by a change of password elsewhere, may lose that work unasked.
- If the sign-in that follows someone's own reset can't get through, a reload or "Continue as a visitor" may lose their unsent work unasked.

The other limits are these:
- In the card's "1 of 2 handed in", a removed student's paper can stand in for a missing one.
- The piles show the model answer, so they don't belong on the projector.
- A mark, a comment or a ruling from a screen that missed a join or a separation goes to the pile as it now is.
- An appeal or a correction may need a second press if the mark changed while that screen was open.
- Full marks for a question waits until the teacher has ruled on that question's appeals.
- A student gets no second appeal when a mark is lowered, and one who has been removed from the class is sent no results or reasons.
- Nobody can take over a disabled teacher's class.

## The code
The server is in src/, and the page is in site/src/. AGENTS.md says where to start, and NOTES.md has the rules in detail.

The page uses Stet's look, data_table, sortable, dialog, tabs, menus, toasts, tooltips, shortcuts, relative_time, avatar and icons. It leaves out panes, since the list of questions beside the piles needs no resizing, and has to become a row on a phone. Piles to join are picked with plain tick boxes, and not combobox's MultiSelect, so that each is picked beside its size, mark and spellings.

## Putting it online
Stet's pages are experimental. For a hosting service, run `stet release --verify --target x86_64-linux-gnu` and then `stet deploy docker`, which adds a Dockerfile and out/backup. Ship everything in out/, and give it these settings. `stet doc DEPLOY BACKUPS` has the rest.
- HOST=0.0.0.0 serves other machines, and PORT is 8080 by default. HOSTS lists the names that people call it by, separated by commas, such as notes.example.com or a router's nas.lan or nas.fritz.box. The server refuses any other, apart from an address or a local name such as localhost.
- STET_BEHIND_PROXY=https says that a proxy in front of it handles TLS. With no proxy, as on a local network, set it to `none`. Passwords and cookies then travel unencrypted.
- DATA is the folder that it saves in, which has to be on a disk that lasts. After the first start, set DATA_THERE=1, so that it won't start empty if that disk is missing. Back it up with `out/backup --from FOLDER --to NEW_FOLDER`, and never with cp.
- ADMIN_EMAIL and ADMIN_PASSWORD add an admin. Use an address that's yours, since its mail can reset the password. If no admin can sign in, a new address adds another.
- SMTP is the mail relay's HOST:PORT, and SMTP_LOGIN is user:password@HOST if it needs a login. MAIL_FROM is the sender's address, and SITE_URL is where a mail's links lead.
