# Notes

## Rules that must always hold
1. If my hand was clearly quicker, and it arrived within the waiting limit, I never lose to someone on a faster link, or to a call that my hand was quicker than.
2. When it's too close to call, the child who has spoken least goes first.
3. No pupil hears an answer before the hands are first ranked. A call counts as a ranking once it's granted.
4. Only one pupil holds the floor at a time, and no other pupil is heard.
5. The class waits only while a hand that was quick enough could still be on its way, and never past the waiting limit. That goes for a call too.
6. A clock at home that is set wrong neither helps nor hurts me.
7. A false start never gets the floor, even by a call, and never holds up another child. Rules 1 and 2 are about the other hands.
8. A mistyped line of up to 65,536 bytes never costs me my connection, my hand or my turn. The one exception is that refusals count toward the 256 KB that a connection may fall behind, and so do recaps.
9. No line that the relay sends contains a control character or a mark that changes direction, apart from its ending.
10. If anyone heard it, I can get it word for word, under the same number, while it's among the latest 10,000. With `--record`, that's so even after a crash or a power cut.
11. A recap never tells me something that the class wasn't allowed to hear.
12. Neither a slow disk nor someone else's recap ever costs me my hand or my turn.
13. Only the teacher can call on a pupil, and a call never takes the floor from the child who holds it, or from a hand that's waiting for it.
14. A restart gives a quick link no advantage.

## Other rules

### Hands and turns
- "Spoken least" is the fewest turns with words in them, since the record began. Counts go by name, so a new pupil starts at 0, and one who returns to the class list has their count again. After a crash, a turn counts only if its first words were saved.
- Between children who have spoken equally, a close call goes to the quicker hand, and a dead heat to the first name in order.
- The waiting limit for hands counts from the arrival of the earliest one that is still waiting.
- Each pupil has one hand for each question, and can't lower it. A false start or a granted call uses it up, even if the pupil then says nothing or reconnects. Any later `HAND` gets `ERR already_raised`, even one that has no `SEEN`.
- A hand that goes up after the ranking, or misses the limit, competes for the next turn. It keeps its own reaction, even if its home got the question and the first answer together, since putting it last would punish slow links.
- A pupil who starts early still listens. If everyone does, nothing is ranked and nobody can be called on, so the question stays open until the teacher closes it or asks another.
- Refused lines don't count toward a turn's 100.

### Calls
- A call that's sent behind another is timed from when the relay takes it up, both for its time from `ASK` and for its waiting limit. So two that are sent together can take two waiting limits.
- At the waiting limit, a call is granted even if its pupil's `SEEN` hasn't arrived.
- If the teacher's link drops, the lesson carries on, and so does a waiting call. If she's back in time, her new connection gets the reply, and its requests wait for that.

### Coming and going
- A start counts as every pupil's leaving, with no `LEFT`. If a question is asked within a minute of a pupil's leaving, each of its turns takes the whole waiting limit while they're away, even a called one.
- A pupil who isn't in a question's race still listens, and their hand gets `ERR joined_late`.
- Someone who joins during a question is sent it, their own waiting hand, their own false start and who holds the floor, in that order, but gets the words that they missed only by `RECAP`. The teacher gets all of the waiting hands and then all of the false starts, each in the order they arrived.
- Only a whole line ends a silence, or part of one that's already over 1,024 bytes, since rule 8 covers a long paste.
- A home that's over a minute behind in reading is dropped as silent, even if the disk had held its lines back, because pings queue behind them. At 1,000 bytes a second, that takes a burst of about 60 KB. A device can avoid this by sending any line, such as its last `SEEN`.

### Clocks
- Devices are trusted. A backdated hand looks just like an honest one whose link stalled, so its stamp is believed, back as far as that home's last pong.
- If a home's clock is seen to jump or stop, a question that it had already seen is timed by when its `SEEN` and `HAND` arrive. If the clock lost time since a pong without running backward, so is any question that it sees in the next 10 s, unless the home had been away for a minute or more. A stall on its link can then make the reaction longer or shorter by as much as the stall. PROTOCOL.md says which jumps may go unnoticed. Until a home has answered a ping, its round trip is counted from when the question was asked.
- A clock may drift by a millisecond in each second, even while its home is away, without being taken to have jumped.

### Lines
- A line or paragraph separator (U+2028, U+2029) is refused like a control character, and so is a private-use character from U+10FE80 to U+10FEFF.
- `RECAP` takes only digits, and any number of them.

### The disk
- A line waits for the disk if it shows an entry that isn't saved yet, as the question that's repeated to someone who joins may, or if it's behind such a line on its connection. Only a ping passes the lines that are waiting. The connection may fall that much further behind than 256 KB, until it has caught up.
- While 200 entries are waiting for the disk, the teacher's next request waits too. A pupil's never does. What she sent meanwhile then arrives together, as after a stall on her link.
- A shutdown saves the entries that are still waiting, and exits with status 1 if that takes over 5 s.
- A record is damaged if a file of it that's still needed has been changed, cut short or removed. But a folder with none of its files begins a new record, and other files there are left alone.
