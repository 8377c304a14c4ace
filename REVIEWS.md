# Reviews

## 2027-01-08, of a923a99
Two small bugs, both on the piles screen. I found no wrong mark, lost paper, leak or panic.

### What I tried
- **The built server:** 25 random quizzes with reopenings, joins and separations, and then appeals, rulings and full marks from four callers at once. The totals and each student's history agreed. Also odd text (NUL, ligatures, right-to-left and invisible marks, 200 emoji), questions that don't exist, a student or a visitor calling as the teacher, and invitations that clash with accounts.
- **Size:** 590 students with 50 different longest answers each, 201 appeals, a pile of 590 wordings, and a restart. The slowest call took 1.1 s.
- **The page:** full marks with late and lost replies, offline, pressed twice, after a restart and from a stale screen; a correction straight after it; marks that arrive late or twice; number keys under a dialog; far deadlines; and laptop and phone sizes.

### Bugs, worst first
Both use a closed quiz whose first question has the answers Brest, Lyon, "Lyon.", Nice, "Nice.", Paris, "Paris." and Pariss, one of each.

1. **Piles that are ticked while a join is on its way are unticked without a word.**
   - Input: with the join's reply 2 s late, tick Brest and Pariss and press Join. Within those 2 s, tick Lyon and "Lyon.".
   - Right: Lyon and "Lyon." stay ticked, ready to join. The ticket's case 7 has her join two piles and at once tick two more, and says that Clear and Join can be pressed straight away.
   - Seen: the bar says "4 piles picked", and pressing Join does nothing. When the reply comes, every tick is cleared, Clear and Join vanish, and "Those piles are now one." appears, though Lyon and "Lyon." are still apart.
2. **"Those piles are now one." can cover a suggestion's Join button.**
   - Input: in a window of 1280 by 800, scroll to the foot of the list, tick Pariss and Brest, and press Join.
   - Right: NOTES.md says that this message "never covers Clear or Join, on a laptop or a phone".
   - Seen: it hides the whole Join button of the suggestion "Paris", "Paris.", until it goes or she scrolls. The message is at (928, 72), 336 by 43, and the button at (1005, 75), 75 by 32. The floating Clear and Join stayed free wherever I looked.

### For the owner to decide
- **One open appeal holds up full marks for the whole question,** even a removed student's. A faulty question is just the one that draws appeals, so she has to rule on each, with its own reason, before the one step works. This is the open question in NOTES.md.
- **A mark that's lowered after an appeal can't be appealed by the student who made it.** Di's appeal raised "Lyon" from 0 to 1, and a correction put it back to 0. Di has no appeal left, so if she were alone in the pile, nobody could contest that.
- **A correction or a mark from a screen that missed a separation reaches only part of the pile.** With "Change" open on Lyon joined to Pariss, another device separated Pariss. The correction was accepted, and raised only Lyon. NOTES.md covers a missed join, but not this.
- **A removed student's mark rises with full marks, and they can't read why** unless they're readmitted. The rule says that everyone whose mark it raises sees the reason.
- **An expired session erases unsent answers.** After 31 days away and a new sign-in, the form was empty, with only "Your last change may not have been saved". NOTES.md allows it.

Two limits that README.md calls settled are as it says: "CO" and "Co" share a pile, and reopening for one late student shows the teacher what they wrote.

### What's called proved
In a copy, `stet prove` still passed when no student was sent any results, every comment was saved blank, and giving the rest 0 skipped a question. README.md now says that those parts are only tested.
