# Notes

## Open questions
- **How much does "spacing" cover?** Here all of it is ignored, so "x + 1" matches "X+1", except that a gap between two digits counts, so "1 1/2" doesn't match "11/2". That also keeps "1 000" from matching "1000", which the brief would pile together. And "a trophy" matches "atrophy".
- **Should answers that look the same always match?** Here punctuation, accents and invisible marks that aren't spacing all count. So a phone's curly apostrophe, a soft hyphen or a mark of text direction makes a second pile, which can get another mark.
- **What if capitals are the answer,** as with CO and Co? The brief piles them together, and so does the app. The teacher sees each spelling in a pile, but can't split it.
- **Whose capitals?** Here Unicode's, in which I is the capital of i. So the Turkish "IŞIK" and "ışık" are two piles, as are "İzmir" and "izmir", while the different words "KIR" and "kir" share one. Turkish would need a setting for the quiz's language.
- **May an appeal lower a mark?** Here it can't, since the rest of the pile never asked for one. A teacher who finds a mistake after the release can correct a pile either way, with a reason.
- **May a pile be appealed again after a ruling?** Here it may, but each student appeals each of their answers only once.
- **When does the teacher see names?** Here, beside each student's total once the results are released, and never beside an answer or an appeal. But a total can give away its answers: if one pile of one got 0 on a single question, the student with 0 wrote it, and made its appeal. Watching the totals as a ruling lands shows who is in that pile too. Hiding that from a teacher who is hearing appeals would take a closing date for appeals, with no totals until then.
- **May a student see that their pile has been appealed?** Here they do, since they have to be told why they can't appeal it too. That shows that someone else wrote the same, and in a class of two, who, which the brief says they never learn. The app could instead add their argument to the open appeal without a word, and not say which rulings were on appeal.
- **Should a quiz be reopened for one late student?** Here it may be, and the piles that have grown when it closes again are then that student's answers. A late answer has to be shown to be marked, so only refusing late papers would hide it. The page warns the teacher first.
- **Should names be hidden from a teacher who sets out to learn them?** Here they aren't. A teacher who removes all but one student for a while knows that any new paper or appeal is that student's. One who runs the server can read who appealed in its log.

## Rules that must always hold
### Marks
- Answers to a question that match apart from capitals and spacing always carry the same mark.
- A mark is a whole number, from 0 to what the question is worth.
- A quiz can't be released while a pile is unmarked, and a release is never undone.
- After the release, a mark changes only by a ruling with a reason, and everyone in the pile sees both.

### Appeals
- A pile has at most one open appeal.
- Only a student whose answer is in a pile can appeal it, and only after the release.
- A student appeals each answer only once, and an appeal starts with no ruling.
- The ruling on an appeal closes it, sets the mark of the whole pile, and never lowers it. No other ruling is shown as "on appeal".
- A pile isn't corrected while its appeal is open.

### Answers
- Only a student in the class can hand in a paper. They change only their own, and only while the quiz is open and its deadline hasn't passed.
- A paper has one answer for each question, and once handed in is never removed.
- The questions don't change once a quiz has been opened.

### Signing out
- Sign out never erases someone's unsent answers or unsaved questions unless they've agreed to it, and once they're signed out none of those is left on the device.

### Who may see and do what
- **A visitor** can only sign in, or make an account, which is a student's.
- **A student** joins a class with its code, answers its quizzes, and appeals. They never learn who else is in their pile, how many are, what anyone else wrote, or who appealed and what they argued. They see no draft, and no mark or model answer before the release.
- **A teacher** makes classes, and only a class's own teacher can see or change its list of students, its quizzes, its marks and its appeals. They mark piles and rule on appeals without names.
- **An admin** is a teacher who also says who the teachers are. They see no more of another teacher's class than a stranger does.
- Only an admin changes whether an account is disabled.

## Other rules
- A quiz has 1 to 50 questions, each worth 1 to 9 marks. An answer has up to 200 characters, and a comment, an argument or a reason up to 300.
- Only what's handed in counts. Typing that hasn't been handed in when the quiz closes isn't marked, but it's back in the form if the quiz is reopened.
- Unsent answers and unsaved questions are kept on the device. Since computers are shared, signing out erases them. So may a session that expires, which asks nothing.
- Sign out asks first if the device has any such work of that account's, from any screen or tab, and links to each piece. That includes changes to a handed-in paper or a saved draft, and typing from a closed quiz until it's discarded. Cancel discards a new quiz, or the changes to a draft. Other typing, such as an appeal or a comment, isn't asked about.
- "Stay signed in" is the default, and Escape does the same. Neither choice hands in or saves anything, and the next page says that a change may have been saved only after a Hand in or a save that got no reply.
- A Hand in or a Save draft that's still on its way isn't taken back by signing out. If it arrives while the question is showing, and nothing else is unsent, the sign-out goes ahead by itself.
- Zero-width spaces are taken out of an answer as it's handed in, and a Persian half-space becomes a hair space. A paper that's already saved with them keeps its piles and marks.
- A blank answer is in no pile. It gets 0, and can't be appealed. A student who handed nothing in gets no results, and isn't in the average.
- While a quiz is open, its teacher sees how many have handed in, but not who, and no piles. So a removed student's paper can make up for a missing one in that count, and closing asks first unless everyone who ever joined has handed in.
- Piles of the same size are in alphabetical order. The largest is offered first, but they can be marked in any order.
- A model answer only points out the pile that matches it, and marks nothing by itself. From the opening to the release, the teacher's screen of questions shows it only if asked, since that may be on the projector.
- A quiz can be reopened until it's released, which clears its deadline. Marks stay with their wordings, so a changed answer takes the mark of its new pile.
- A pile that has full marks can't be appealed. Appeals have no deadline, and can't be withdrawn.
- A quiz can be deleted only while nobody has handed it in. A class can't be deleted.
- A student who is removed from a class loses sight of it, and its code won't let them back until the teacher readmits them. Their papers and appeals still count.
- Someone who stops being a teacher loses their classes until they're made one again.
- Any teacher can see everyone's name and address under People, and who is disabled. They can invite a student and withdraw a student's invitation, but only an admin can withdraw one that's disabled. Nobody can invite a disabled account again.
