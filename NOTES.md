# Notes

## Open questions
- **When is a call made, if it was sent behind another that's waiting?** When the relay takes it up, just as if the teacher's link had stalled. Its time from `ASK` and its waiting limit both count from then. So two calls that are sent together can take two waiting limits in all.
- **Is a home silent if it's over a minute behind?** It is, since only a line counts, and rule 12's "place" is taken not to include the connection. Pings queue behind what the home has yet to read, so one that reads 1,000 bytes a second is dropped after a burst of about 60 KB, even if the disk had held that back. It keeps its hand and its turn, and can catch up by `RECAP`. A device can avoid this by sending any line, such as its last `SEEN`.

## Rules that must always hold
1. If my hand was clearly quicker, and it arrived within the waiting limit, I never lose to someone on a faster link.
2. When it's too close to call, the child who has spoken least goes first.
3. No pupil hears an answer before the hands are first ranked. A call counts as a ranking once it's granted.
4. Only one pupil holds the floor at a time, and no other pupil is heard.
5. The class waits only while a hand that was quick enough could still be on its way, and never past the waiting limit.
6. A clock at home that is set wrong neither helps nor hurts me.
7. A false start never gets the floor, even by a call, and never holds up another child. Rules 1 and 2 are about the other hands.
8. A mistyped line of up to 65,536 bytes never costs me my connection, my hand or my turn. The one exception is that refusals count toward the 256 KB that a connection may fall behind, and so do recaps.
9. No line that the relay sends contains a control character or a mark that changes direction, apart from its ending.
10. If anyone heard it, I can get it word for word, under the same number, while it's among the latest 10,000. With `--record`, that's so even after a crash or a power cut.
11. A recap never tells me something that the class wasn't allowed to hear.
12. Neither a slow disk nor someone else's recap ever costs me my place.
13. Only the teacher can call on a pupil.
14. A call never takes the floor from the child who holds it, or from a hand that's waiting for it.
15. A call never goes ahead of a hand that was quicker than the call, and arrived within the waiting limit.
16. No call waits past the waiting limit.
17. A restart gives a quick link no advantage.

## Other rules
- "Spoken least" is the fewest turns with words in them, since the record began. Counts go by name, so a new pupil starts at 0, and one who returns to the class list has their count again. After a crash, a turn counts only if its first words were saved.
- The waiting limit counts from the arrival of the earliest hand that is still waiting, or from the call.
- Devices are trusted. A backdated hand looks just like an honest one whose link stalled, so its stamp is believed, back as far as that home's last pong.
- Between children who have spoken equally, a close call goes to the quicker hand, and a dead heat to the first name in order.
- Each pupil has one hand for each question, and can't lower it. A hand that goes up after the ranking, or misses the limit, competes for the next turn.
- A false start uses up that hand, even across a reconnection, so another gets `ERR already_raised`. It doesn't start the waiting limit or count as a turn, and the pupil still listens.
- If everyone starts early, nothing is ranked, and the question stays open until the teacher closes it or asks another. She can't call on any of them.
- A call that's granted uses up the pupil's hand, even if they say nothing. Any `HAND` of theirs that arrives afterward gets `ERR already_raised`, even one that has no `SEEN`.
- At the waiting limit, a call is granted even if its pupil's `SEEN` hasn't arrived, or the relay hasn't yet noticed that their link has dropped.
- A call goes on waiting if the teacher's link drops. If she's back in time, her new connection gets the reply, and its requests wait for that.
- Only the teacher ends a turn. The whole class hears each answer.
- The teacher can't speak between a question and its first ranking, except by closing it or asking another. To give a hint, she calls on someone first.
- A home that stalls past the limit keeps its own reaction for later turns, even if it got the question and the first answer together. Putting it last would punish slow links.
- A question waits for anyone who left in the minute before it. At every start, each pupil counts as having just left, with no `LEFT`. So after a real departure, or a start with someone absent, each turn of a question in that minute takes the whole waiting limit, even a called one.
- A pupil who was away for longer isn't waited for. If they join after a question's first ranking they listen, but until the next question their hand gets `ERR joined_late`, and they can't be called on.
- A pupil whose link drops keeps their hand, their turn and their count of turns, and is still waited for on that question. The lesson also carries on if the teacher's link drops.
- Someone who joins during a question is sent it, their own waiting hand, their own false start and who holds the floor, in that order, but gets the words that they missed only by `RECAP`. The teacher gets all of the waiting hands and then all of the false starts, each in the order they arrived.
- A person's new connection replaces their old one.
- If a home's clock is seen to jump or stop, a question that it had already seen is timed by when its SEEN and HAND arrive. If the clock lost time since a pong without running backward, so is any question that it sees in the next 10 s, unless the home had been away for a minute or more. A stall on its link can then make the reaction longer or shorter by as much as the stall. README.md says which jumps may go unnoticed. Until a home has answered a ping, the round trip is counted from when the question was asked.
- A clock may drift by a millisecond in each second, even while its home is away, without being taken to have jumped.
- A turn has at most 100 lines, and refused lines don't count.
- A line or paragraph separator (U+2028, U+2029) is refused like a control character, and so is a private-use character from U+10FE80 to U+10FEFF.
- `RECAP` takes only digits, and any number of them.
- A line waits for the disk if it shows an entry that isn't saved yet, as the question that's repeated to someone who joins may, or if it's behind such a line on its connection. Only a ping passes the lines that are waiting.
- While 200 entries are waiting for the disk, the teacher's next request waits too. A pupil's never does. What she sent meanwhile then arrives together, as after a stall on her link.
- A shutdown saves the entries that are still waiting, and exits with status 1 if that takes over 5 s.
- A record is damaged if a file of it that's still needed has been changed, cut short or removed. But a folder with none of its files begins a new record, and other files there are left alone.
- A connection is closed when it falls 256 KB behind. If the disk has held entries back, it's allowed that much more until it has caught up. A pupil's is also closed with `BYE silent`, 60 s after their last line. Part of a line doesn't count, unless it's already over 1,024 bytes, since a long paste is covered by rule 8.
