# Notes

## Open questions
- **Can the homes' devices be trusted?** A device that backdates a hand looks exactly like an honest one whose link stalled, and rule 1 says that the honest one must win. So the relay believes any timestamp that could be true.
- **What is "spoken least"?** Here it is the fewest turns in which the child said something, since the relay started. It isn't words or seconds, and a restart forgets it.
- **How close is "too close to call", and how long is the waiting limit?** Both are settings, 50 ms and 3 s by default. The limit counts from the arrival of the earliest hand that is still waiting.
- **Are questions and replies text or sound?** Here they are lines of text.

## Rules that must always hold
1. If my hand was clearly quicker, and it arrived within the waiting limit, I never lose to someone on a faster link.
2. When it's too close to call, the child who has spoken least goes first.
3. No pupil hears an answer before the hands are ranked.
4. Only one pupil holds the floor at a time, and no other pupil is heard.
5. The class waits only while a hand that was quick enough could still be on its way, and never past the waiting limit.
6. A clock at home that is set wrong neither helps nor hurts me.
