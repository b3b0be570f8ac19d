# Reviews

Bugs 2, 4, 7 and 8 are still open. Bugs 1, 3, 5 and 6 have been fixed, and a contractor who runs out of days is now told that their booking is off. A contractor's line is now worked out apart from the homeowner's, and she's told when they haven't been shown hers. The reviews below are as they were written.

## 2027-01-09, at b9f7453

I played scenes in the page, and called the built server with a mail relay of my own. That covered a stranger, a visitor and a contractor on the homeowner's calls, repeats, two builds racing for one day, a kill and restart, odd text in mail, the ends of the date range, the largest build, and a relay that's down or busy. I also drew 2,767 builds and took 22,136 steps on them, offering the days of every line that came up. I found no access leak, panic or slow call, and no break of SPEC.md's three rules for dates. Every line gave the finish that it promised.

"The ticket's build" is `booked_project` in src/helpers.tests, on Monday, March 1, 2027: Slab on the 2nd, Framing on the 8th and 9th, Wiring on the 11th and Drywall on the 19th. Dates are in March unless they say otherwise.

### Bugs, worst first

**1. A contractor's newest letter can tell them to keep a date that has moved.**
- Input: on the built server, Wiring is booked for Jan 14, and a delay has it proposed for Jan 29. The relay answers "451 try later" for five seconds, during which the homeowner takes the delay back. Once the relay is well, she records the delay again.
- Right: the contractor's last letter asks for the move to Jan 29, since that's how things stand. A letter that has been overtaken shouldn't arrive as the latest news.
- Seen: "Can you move “Wiring” from Thu, Jan 14 to Fri, Jan 29?" came at once. Five minutes later came "“Wiring” stays on Thu, Jan 14 after all.", with the later Date header. Nothing in it shows that it's old, so the contractor would come on the 14th.
- The reverse happens too. In the ticket's build, with the relay down for 20 minutes, Framing can't start until the 10th. She takes that back as the relay returns. The electrician gets "stays on Thu, Mar 11 after all", and then the request to move to the 23rd and to come on the 12th.

**2. The line asks for days that its job can't use, and leaves out the day that would help.**
- Input: one concreter is free on the 2nd, 4th, 5th, 16th, 30th and 31st. Footings is booked on the 2nd. Slab takes two days, comes after it with a wait of 1, and is booked on the 4th and 5th. Footings can't start until the 8th. It's proposed for the 16th, and Slab, the biggest jump, for the 30th and 31st.
- Right: the 8th, 10th and 11th, with a finish on the 11th. Slab can't have the 10th and 11th unless Footings has the 8th, and NOTES.md says that the days are "for that contractor's earlier jobs too, if the one that jumps can't move without them".
- Seen: her card, My days and the letter all ask for "Mar 10 and 11", with a finish on the 30th. So she's told that asking would save one day, where it could save 20. After the press, Footings has the 10th, Slab has the 16th and 30th, and no job has the 11th. Only then does a line name the 8th.
- Of some 10,000 drawn lines, 104 asked for a day that no job then used.

**3. "Your next visit" skips days on which the contractor is due on site.**
- Input: in the ticket's build, on the 8th, she records that Framing needs one more day. It's proposed for the 8th, 9th and 10th, and the 8th and 9th stay reserved.
- Right: the carpenter's next visit is today, as is her "Next on site". The carpenter accepted the 8th and 9th, and is wanted then whether or not they accept the 10th.
- Seen: the carpenter's schedule says "Your next visit: Fri, Mar 19, Drywall". Hers says "Next on site: Thu, Mar 11, Wiring".

**4. Taking back an overrun can release a day after saying that accepted dates stay booked.**
- Input: in the ticket's build, Drywall needs one more day, and the carpenter accepts the 19th and 26th. The electrician withdraws the 23rd and 30th, and Wiring can't start until the 12th, so Drywall is waiting. She presses Take back on Drywall's overrun. While the dialog is open, the electrician offers the 12th. Ten seconds later she presses "Take it back".
- Right: she's told of the 26th first, or nothing is saved. NOTES.md says of this very step that "The page first says which days a job will lose."
- Seen: the dialog still said "Any new dates that have been accepted stay booked." The 26th was released, she was told nothing, and the carpenter was mailed that they're no longer needed then.

### For the owner to decide

The first three are gaps that NOTES.md already names.

- **A contractor often doesn't get your line.** On the drawn builds, it was withheld for 6% of your lines after a first delay, and for 19% after further steps. In NOTES.md's own example, that hides little. With Drywall released and Framing put off to the 10th, the electrician has no line, lest it show the carpenter's unused 19th. But their card says "The finish moves from Fri, Mar 19", and so does that of a contractor who joins afterwards.
- **A contractor is asked, on the page and by mail, for a day that they're booked at another build.** With the electrician booked elsewhere on the 12th, the press is refused and the line stays on the 12th. Offering the 15th gives the same finish, and neither of you is told so.
- **A contractor can't leave while you've given them a job, or free a day that they've accepted.** If a homeowner goes quiet, those days stay blocked at their other builds.
- **The line often asks for more days than it needs to.** After a first delay, a third of the lines had a day that could be left out with the same finish. A contractor who can't make that day may take it that they can't help.
- **A job that's given away keeps the old contractor's delays.** Wiring loses the 11th to the 25th because the electrician is ill. Given to someone whose only free days then are the 11th and 12th, it has no dates until you take that delay back. The electrician, who was asked for the 30th, isn't told that the job has gone.
- **Releasing a day that has passed sends no mail,** though NOTES.md says that the contractor is mailed each time. On the 10th, I shortened Framing to one day, and the carpenter wasn't told that the 9th was dropped.
- **A letter is dropped if the relay is down for three days,** even one about a release. The contractor isn't added to your list of those who weren't mailed.

NOTES.md also says that no line may be shown where a contractor's jobs compete for days. I tried every single weekday on 855 drawn cards that had a biggest jump and no line, and none would have helped.

## 2027-01-09, at 93803a8, a second look

The code is the same as above, so those four bugs stand. I looked where that review didn't:
- **The page:** forms and dialogs left open while others act or midnight passes, two tabs editing one job, double presses, taps on a late or lost connection, a session that ends, the keyboard, a phone's width, and 24 runs of 300 random steps in Chromium. With 60 jobs and a year of free days, each screen that I timed drew in under a second.
- **The built server:** data from two earlier releases (14a7c47 and 1a248a6) after a kill, odd and look-alike addresses, and a real midnight in a half-hour time zone.
- **The dates:** delays that are reported late, one contractor at two builds, and whether accepting every move gives the finish that was shown.

I found no access leak, panic, lost booking or slow call. I couldn't try README.md's backups, since the tool behind `stet deploy docker` isn't installed here. "The ticket's build" and the dates are as above.

### Bugs, worst first

**5. The delay form can change to another job by itself, and then records a delay that she never entered.**
- Input: Meter is first in the list, and its electrician has offered no days. Slab is second, and is booked on the 2nd. She presses "Record a delay" on the schedule, and the form opens on Slab. She enters the 10th and a reason. The electrician then offers the 5th and 23rd, and she presses "Record and propose dates".
- Right: Slab can't start until the 10th, or else the press is stopped so that she looks again, as it is when the job's own dates change.
- Seen: the form went to Meter, dropped her date and reason, and saved "Meter can't start until Sat, Mar 6" on the first press, even one second after the change. The electrician was mailed a request for the 23rd, and Slab stayed booked on the 2nd. A notice said that her text "may not have been saved", but not that the job had changed. If she had kept the form's own date, there was no notice at all.
- Midnight does it too. In the ticket's build, she fills in the form for Slab at 23:55 on the 2nd, and presses at 00:05. That saved "Framing can't start until Tue, Mar 9".

**6. The card gives a false "earliest" day for a contractor who has since offered a sooner one.**
- Input: in the ticket's build, Framing can't start until the 10th, and the electrician accepts the 23rd. She phones, and they offer the 12th. That's the very call that the ticket describes.
- Right: Wiring stays booked on the 23rd and the line stays gone, as the ticket says. But the card mustn't say that the electrician can't come sooner. The 12th is free and suits, and releasing Wiring proposes it and puts Drywall back on the 19th.
- Seen: her card and the electrician's both say "The delay grows from 2 days to 12 here, since the earliest that eli can do it is Tue, Mar 23." So she's told that the offer made no difference, when one release would save the week.

**7. A homeowner with an accent in her address is never told of a lapse.**
- Input: on the built server, she joins as anna@müller.de, with the code that's mailed to her, and starts a build. Slab is proposed for today, Jan 8, and Framing is booked after it on Jan 11. Midnight passes. It's the same for josé@example.com.
- Right: she gets the letter that ann@example.com got for the same build, or she isn't let in with that address. NOTES.md says that no booking is unseated overnight without the homeowner being told.
- Seen: both contractors were mailed, and the finish went from Jan 11 to Jan 19. She got nothing, and nothing was logged. Such an account can't be invited to a crew either, since its address is refused there.
- This should be rare. I joined by the server's own call. Chromium's form rewrites the first address to a plain one and refuses the second, and I had no other browser to try.

**8. The arrow keys can't step through the jobs on the delay form.**
- Input: in the ticket's build, in Chromium, put the focus on "Which job is delayed?" and press Down three times.
- Right: Drywall is chosen, and the list keeps the focus.
- Seen: the first press chose Framing and lost the focus, so the other two changed nothing.

### For the owner to decide

- **A delay that's reported late is blamed on its contractor, which can hide the day that would help.** Slab is booked on the 2nd, and Framing after it on the 3rd. The carpenter's next free day is the 12th. On the 8th you answer "No, it's delayed", and keep the form's "Slab loses Tue, Mar 2". The concreter can come that very day, yet is the biggest jump, "from 1 day to 6", and nobody is asked for a day. "Loses Mar 2 to Mar 7" gives the same dates, but points out Framing, and says that the 9th would save three days. Your rule for records counts days gone by in the same way, so this may be what you want.
- **A contractor who runs out of days isn't told that their booking is off.** In the ticket's build, the electrician withdraws the 23rd and 30th, and Framing can't start until the 10th. Their whole letter is "“Wiring” needs more free days from you." It doesn't mention the 11th, so they may still come.
- **Accepting at one build can unseat a booking at another, with no word to anyone.** In the ticket's build, the electrician offers the 12th, and Framing can't start until the 10th. The carpenter then accepts the 10th at another build. Here, Wiring's proposal goes from the 12th to the 30th, Drywall's booking on the 19th no longer fits, and the finish is unknown. You, the carpenter and the electrician get no mail, and the page where the carpenter accepted says nothing of it. Each silence follows NOTES.md.
- **An overrun on an early job undoes later work that's already been done.** In the ticket's build, on the 10th, with nothing marked as done, Slab needs one more day. The carpenter is mailed "Can you move “Framing” from Mar 8 and 9 to Mar 26 and 29?", and Framing's record form starts with no days picked.
- **"Finish, if all accept" can be later than what accepting gives.** Framing holds the 12th and 16th, and is proposed for the 16th and 17th. The same carpenter's Fence is proposed for the 18th, which is the finish. Accepting Framing frees the 12th for Fence, and the build finishes on the 17th. In a model of the rules, 173 of 241,279 drawn delays ended sooner than shown, and none later. README.md's proved "if everyone accepts" is about the forecast, so it leaves this out too.
