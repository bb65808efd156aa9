# Notes

## Open questions
- **How long should questions wait for a pupil whose link has dropped?** Today it's any question asked within a minute of their leaving. So after a real departure, each question in that minute takes the whole waiting limit. A pupil who has been away for longer, or has never joined, isn't waited for. If they join after the ranking they get `ERR joined_late`, however quick they are. Covering them too would mean waiting the whole limit whenever anyone is absent.
- **Can the homes' devices be trusted?** A device that backdates a hand looks exactly like an honest one whose link stalled, and rule 1 says that the honest one must win. So the relay believes a hand's stamp, back as far as that home's last pong, and a tampered device could cheat.
- **Should an impossibly quick hand count?** Today a reaction of 0 ms wins. A child who is already pressing the button can get one. So can a clock that has stopped unnoticed, or one that jumps during the question while its link stalls, and then a child who really was quicker loses. The alternatives are a shortest reaction, as for false starts in a race, or putting a hand last when its clock has jumped. Either would sometimes cost an honest child a turn.
- **Does rule 3 cover later turns?** Today it covers the first ranking. A home that stalls past the waiting limit can get the question and the first answer together, and its hand can then take the second turn from a child who hadn't heard the answer. The alternative is to put such a hand behind those already up, which would count against slow links.
- **What is "spoken least"?** Here it is the fewest turns in which the child said something, since the relay started. It isn't words or seconds, and a restart forgets it.
- **How close is "too close to call", and how long is the waiting limit?** Both are settings, 50 ms and 3 s by default. The limit counts from the arrival of the earliest hand that is still waiting.
- **Are questions and replies text or sound?** Here they are lines of text.

## Rules that must always hold
1. If my hand was clearly quicker, and it arrived within the waiting limit, I never lose to someone on a faster link.
2. When it's too close to call, the child who has spoken least goes first.
3. No pupil hears an answer before the hands are ranked.
4. Only one pupil holds the floor at a time, and no other pupil is heard.
5. The class waits only while a hand that was quick enough could still be on its way, and never past the waiting limit.
6. A clock at home that is set wrong neither helps nor hurts me.

## Other rules
- Between children who have spoken equally, a close call goes to the quicker hand, and a dead heat to the first name in order.
- Each pupil has one hand for each question, and can't lower it. A hand that goes up after the ranking, or misses the limit, competes for the next turn.
- Only the teacher ends a turn. The whole class hears each answer.
- The teacher can't speak between a question and its first ranking, except by closing it or asking another.
- A pupil who wasn't being waited for, and joins after a question's ranking, listens, but can't raise a hand until the next one.
- A pupil whose link drops keeps their hand, their turn and their count of turns, and is still waited for on that question. The lesson also carries on if the teacher's link drops.
- Someone who joins during a question is sent it, their own waiting hand (the teacher gets all of them) and who holds the floor, but not the words that they missed.
- A person's new connection replaces their old one.
- If a home's clock is seen to jump or stop, a question that it had already seen is timed by when its SEEN and HAND arrive. If the clock lost time without running backward, so is any question that it sees in the next 10 s, unless the home had been away for a minute or more. A stall on its link can then make the reaction longer or shorter by as much as the stall. A jump that's smaller than the round trip, or a small one just before the hand, may go unnoticed. Until a home has answered a ping, the round trip is counted from when the question was asked.
- A clock may drift by a millisecond in each second, even while its home is away, without being taken to have jumped.
- A turn has at most 100 lines.
- A connection is closed after a line that isn't a request, or when it falls 256 KB behind. A pupil's is also closed after 60 s of silence.
