# Notes

README.md says which answers match, and lists the limits.

## Rules that must always hold
### Marks
- All the answers in a pile, matched or joined, carry the same mark. Answers to a question that match apart from capitals and spacing are in one pile, and can never be separated.
- A mark is a whole number, from 0 to what the question is worth.
- A quiz can't be released while a pile is unmarked, and a release is never undone.
- After the release, a mark changes only by a ruling with a reason, and everyone in the class whose mark it changes sees both.
- Joining or separating never lowers a released mark. It never moves the mark, or clears the tick, of a pile that wasn't picked for it.
- Giving full marks never lowers a mark, or moves one on another question. Only those whose marks it raises see its reason, and they see it once.

### Appeals
- A pile, matched or joined, has at most one open appeal, and isn't corrected while that's open.
- Only a student whose answer is in a pile can appeal it, and only after the release.
- A student appeals each answer only once, however it's joined or separated, and an appeal starts with no ruling.
- The ruling on an appeal closes it, sets the mark of the whole pile, and never lowers it. No other ruling is shown as "on appeal".

### Questions and answers
- The questions don't change once a quiz has been opened, and students see each with the lines and spaces that the teacher typed.
- Only a student in the class can hand in a paper. They change only their own, and only while the quiz is open and its deadline hasn't passed.
- A paper has one answer for each question, and once handed in is never removed.
- Neither signing out nor choosing a password erases anyone's unsent answers or unsaved questions on that device without asking, and once someone agrees, none is left there.

### Who may see and do what
- **A visitor** can only sign in, or make an account, which is a student's.
- **A student** joins a class with its code, answers its quizzes, and appeals. They never learn who else is in their pile, how many are, what their answer was joined with, what anyone else wrote, or who appealed and what they argued. They see no draft, and no mark or model answer before the release.
- **A teacher** makes classes, and only a class's own teacher can see or change its list of students, its quizzes, its marks, its joins and its appeals. No name is ever shown beside an answer or an appeal.
- **An admin** is a teacher who also says who the teachers are, and nobody else changes whether an account is disabled. They see no more of another teacher's class than a stranger does.

## Other rules
### Classes and accounts
- A student who is removed from a class loses sight of it, and its code won't let them back until the teacher readmits them. Their papers and appeals still count.
- Someone who stops being a teacher loses their classes until they're made one again.
- Any teacher can see everyone's name and address under People, and who is disabled. They can invite a student and withdraw a student's invitation, but only an admin can withdraw one that's disabled. Nobody can invite a disabled account again.
- A quiz can be deleted only while nobody has handed it in. A class can't be deleted.

### Answering
- A quiz has 1 to 50 questions, each worth 1 to 9 marks. An answer has up to 200 characters, and a comment, an argument or a reason up to 300.
- Only what's handed in counts. Typing that hasn't been handed in when the quiz closes isn't marked, but it's back in the form if the quiz is reopened.
- A blank answer is in no pile. It gets 0, and can't be appealed. A student who handed nothing in gets no results, and isn't in the average.
- While a quiz is open, its teacher sees how many have handed in, but not who, and no piles.
- Closing asks first unless everyone who ever joined has handed in, and says how many of the class haven't. It says "At least" once the quiz has a paper and anyone has been removed, whenever that was and whoever handed in. If the number might be 0, it gives none.
- A quiz can be reopened until it's released, which clears its deadline. Marks and joins stay with their wordings, so a changed answer takes the mark of its new pile.

### Marking and appeals
- Piles can be marked in any order. Those of the same size are listed alphabetically, and a joined pile goes by its first wording.
- The marking keys work wherever the focus is on the piles screen, but not in a text field, a dialog or an open menu.
- A model answer only points out the pile that matches it, and marks nothing by itself. From the opening to the release, the teacher's screen of questions shows it only if asked, since that may be on the projector.
- A teacher sees each student's name and total from the release on, even while hearing appeals.
- A pile that has full marks can't be appealed. Appeals have no deadline, and can't be withdrawn.

### Joining piles
- While a quiz is closed, before or after its release, its teacher can join two or more piles of one question, joined ones included. The result is one pile for marking, progress, the release, appeals and corrections. It shows every spelling, and matches the model answer if any of its wordings does.
- The page suggests piles that differ only in full stops (".") at the very end, or in straight and curly quotes and apostrophes. A single quote never stands for a double one. Nothing is joined until the teacher accepts, and a suggestion can't be dismissed.
- Before the release, the joined pile takes the mark that its marked piles agree on, or has none if none was marked. If they differ, the teacher chooses among them. Comments go the same way, and a blank one counts as none.
- After the release, it takes the highest mark. If that raises any answers, the teacher is told how many and has to give a reason, and just those students see a correction, from their own old mark. Each wording keeps the comment and rulings that it had, which only its own students see. The teacher sees which wording each belongs to.
- A pile with an open appeal can only be joined to piles that have its mark and no open appeal. The appeal is then the whole pile's.
- Whenever the teacher could join, they can take a wording back out, unless the pile has an open appeal. It keeps its mark, comment and rulings. A decided appeal is listed with the pile that its writer's answer is in now.
- A wording stays in its joined pile even while nobody's answer has it. It's listed there, follows the pile's mark, can be separated, and counts for the pile's place, the model answer and suggestions.
- A join or a separation is refused, and changes nothing, if those piles' marks, comments or joins aren't the ones that the teacher saw. So is a join from a screen that missed the release.
- A separation, or a join with nothing to choose or explain, happens at one press.
- While a join is on its way, every Join is disabled and the bar says "Joining…", but piles can still be ticked. A join from the bar then unticks its own piles, and one from a suggestion unticks none.
- The message that piles were joined never covers a Clear or a Join, a suggestion's included, on a laptop or a phone.

### Full marks for a question
- Once a quiz is released, its teacher is offered "Give every pile full marks" on each question that has a pile below its worth.
- They're first told how many answers will rise and how many blank answers will stay at 0, and give one reason, or cancel. A removed student's paper counts in both figures.
- Each pile below the question's worth, joined or not, rises to it by a correction from its own mark. Comments, earlier rulings and joins are kept, and any one pile can be changed afterwards.
- It's refused, saying why and changing nothing, if nothing would rise, if a pile that would rise has an open appeal, or if a mark on that question has changed since they were told the figures, even if it was changed back. A join, a separation or a ruling that moved no mark doesn't stop it.

### Unsent work
- Unsent answers and unsaved questions are kept on the device, and since computers are shared, signing out erases them. They include changes to a handed-in paper or a saved draft, and typing from a closed quiz until it's discarded. Cancel discards a new quiz, or the changes to a draft.
- Sign out asks first if the account has any such work there, from any screen or tab, and links to each piece. So does "Sign in with it" after a reset or an invitation, which signs out whoever is there, or with nobody signed in only leads to the sign-in form. Neither asks about other typing, such as an appeal or a comment, or about work in another tab that the browser has refused to store, which that tab warns of.
- Keeping the work is the default, Escape does the same, and its owner stays signed in. Neither choice hands in or saves anything, or takes back a Hand in or a Save draft that's on its way. If that arrives while the question is showing, and nothing else is unsent, the sign-out goes ahead by itself. The next page says that a change may have been saved only after one that got no reply.
- A reset signs its owner out everywhere. But if they were signed in on that device and have unsent work there, it's at once signed in again with the new password, since a reload would otherwise erase the work.
