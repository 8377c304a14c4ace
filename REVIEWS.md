# Reviews

## 2027-01-08, of a923a99
Two small bugs, both on the piles screen. I found no wrong mark, lost paper, leak or panic.

### What I tried
- **The built server:** 25 random quizzes with reopenings, joins and separations, and then appeals, rulings and full marks from four callers at once. The totals and each student's history agreed. Also odd text (NUL, ligatures, right-to-left and invisible marks, 200 emoji), questions that don't exist, a student or a visitor calling as the teacher, and invitations that clash with accounts.
- **Size:** 590 students with 50 different longest answers each, 201 appeals, a pile of 590 wordings, and a restart. The slowest call took 1.1 s.
- **The page:** full marks with late and lost replies, offline, pressed twice, after a restart and from a stale screen; a correction straight after it; marks that arrive late or twice; number keys under a dialog; far deadlines; and laptop and phone sizes.

### Bugs, worst first
Both use a closed quiz whose first question has the answers Brest, Lyon, "Lyon.", Nice, "Nice.", Paris, "Paris." and Pariss, one of each.

1. **Piles that are ticked while a join is on its way are unticked without a word.**
   - Input: with the join's reply 2 s late, tick Brest and Pariss and press Join. Within those 2 s, tick Lyon and "Lyon.".
   - Right: Lyon and "Lyon." stay ticked, ready to join. The ticket's case 7 has her join two piles and at once tick two more, and says that Clear and Join can be pressed straight away.
   - Seen: the bar says "4 piles picked", and pressing Join does nothing. When the reply comes, every tick is cleared, Clear and Join vanish, and "Those piles are now one." appears, though Lyon and "Lyon." are still apart.
2. **"Those piles are now one." can cover a suggestion's Join button.**
   - Input: in a window of 1280 by 800, scroll to the foot of the list, tick Pariss and Brest, and press Join.
   - Right: NOTES.md says that this message "never covers Clear or Join, on a laptop or a phone".
   - Seen: it hides the whole Join button of the suggestion "Paris", "Paris.", until it goes or she scrolls. The message is at (928, 72), 336 by 43, and the button at (1005, 75), 75 by 32. The floating Clear and Join stayed free wherever I looked.

### For the owner to decide
- **One open appeal holds up full marks for the whole question,** even a removed student's. A faulty question is just the one that draws appeals, so she has to rule on each, with its own reason, before the one step works. This is the open question in NOTES.md.
- **A mark that's lowered after an appeal can't be appealed by the student who made it.** Di's appeal raised "Lyon" from 0 to 1, and a correction put it back to 0. Di has no appeal left, so if she were alone in the pile, nobody could contest that.
- **A correction or a mark from a screen that missed a separation reaches only part of the pile.** With "Change" open on Lyon joined to Pariss, another device separated Pariss. The correction was accepted, and raised only Lyon. NOTES.md covers a missed join, but not this.
- **A removed student's mark rises with full marks, and they can't read why** unless they're readmitted. The rule says that everyone whose mark it raises sees the reason.
- **An expired session erases unsent answers.** After 31 days away and a new sign-in, the form was empty, with only "Your last change may not have been saved". NOTES.md allows it.

Two limits that README.md calls settled are as it says: "CO" and "Co" share a pile, and reopening for one late student shows the teacher what they wrote.

### What's called proved
In a copy, `stet prove` still passed when no student was sent any results, every comment was saved blank, and giving the rest 0 skipped a question. README.md now says that those parts are only tested.

## 2027-01-08, of 957eb68
A second look at the same code, where the review above didn't go. One bug, which loses unsent work. I found no wrong mark, leak or panic. The two bugs above haven't been fixed, and I didn't try them again.

### What I tried
- **Accounts on a shared device:** reset links and invitations, a password changed elsewhere, another account signing in, Back after a sign-out, a class's link through sign-up, and signing up with an address that's taken.
- **Answering and writing:** two tabs, two devices, late and lost replies, offline, a closing or a removal while typing, 51 questions, odd worths, and copying or deleting a quiz with a lost reply.
- **In Chromium, on the built server:** double clicks, shifted and keypad digits, half-typed deadlines and those at a change of the clocks, sorting the totals, and twelve screens 360 wide with long text. In a scene, a name that's a formula in the download.
- **Size:** 80 quizzes of 20 questions, each with 150 papers, where the teacher's first screen was answered in 0.2 s. A question of 300 piles showed in 2.2 s, and 100 marks typed quickly were all saved right.
- **Starting the server:** after a kill, through a link, with a student's address as ADMIN_EMAIL, and with its data missing or cut short, which it refused.

### Bug
1. **"Sign in with it", after choosing a password, erases unsent answers and unsaved questions without asking.**
   - Input: Ann types "Argon" in an open quiz and doesn't hand it in. In the same tab she opens a link to reset her password, sets one, and presses "Sign in with it", the only button there. She signs in and opens the quiz.
   - Right: she's asked first, or "Argon" is still there. NOTES.md says that it must always hold that "Sign out never erases someone's unsent answers or unsaved questions unless they've agreed to it". Its exception is a session that expires.
   - Seen, in Chromium and in a scene: nothing is asked, and the form is empty. The answer was still on the device until that press. Afterwards the page says only "A change made by the previous account may or may not have been saved", though she had sent nothing.
   - It also happens to someone whose session is still good. In scenes, Bo accepted an invitation in the browser where Ann was signed in, and his press erased her answer. In the same way, from another tab, it erased a new quiz that Tess was writing.

### For the owner to decide
- **A session that's ended by a change of password loses unsent work too.** After Ann changed hers on another device, the first said "Your session has ended". Signing in there kept her typing, but "Continue as a visitor" and "Forgot your password?" each erased it unasked. NOTES.md only names a session that expires.
- **Closing a quiz can put a model answer on the projector.** The screen of questions hides them for that reason, but "Close and mark" goes straight to the piles, which show the first one while the quiz can still be reopened. A deadline does the same if the Piles tab is showing.
- **A disabled teacher's class carries on with nobody to run it.** Its code still admitted a student, and an appeal was accepted and left waiting. An admin can't read the appeal, or hand the class to another teacher.
- **A question loses its indentation.** The three lines `if x:`, `a()` indented, and `b()` reach students all flush left, which changes a question about code.
- **An appeal is turned back once over a change that the student had already seen.** With her results open, a mark was corrected from 1 to 2. She pressed Appeal after that, and was told "this has changed since you opened it". A second press sent it.
- **The number keys do nothing after Reopen is cancelled,** though a pile is still outlined and the hint says that they mark it.
