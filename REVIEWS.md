# Reviews

## 2027-01-08, of 3da05cd
I ran the built relay on real sockets, with devices that answer pings over links that lag, stall and drop. Kim teaches Ann, Bob and Cat, with the default settings. There are two bugs, and neither is in `CALL` itself.

I tried:
- Calls: repeated, to a latecomer, after false starts, and with a hand on its way.
- Clocks that sleep, the wildest stamps, silent homes, reconnecting in a turn, 100 strangers, and odd flags.
- CRLF, tabs, marks, joined emoji, no-break spaces, text that looks like the protocol, lines at both size limits, and a line cut off by a dropped link.
- Classes of 30 to 800, a pupil who floods 200,000 lines during a race, and a burst of 2 MB from the teacher.
- `--record`: 25 kills and shutdowns while saving, some through a link to the folder, with about 48,000 entries heard and none of the latest 10,000 lost or changed. Also a second relay, a file cut short, and a folder replaced while in use.

I didn't try a stalled disk or a power cut.

### Bug 1. A child whose device slept while the question was open is timed by her link
**Input.** All have answered pings. Ann's and Cat's links drop, and 1 s later Kim asks question n. While they're away, Ann's device sleeps, so its clock loses 65 s without running backward. Both come back 70 s after the drop. Each device shows the question, sends `SEEN` and answers the ping. Ann raises her hand at 400 ms and Cat at 700 ms, with honest stamps. Ann's link holds her `HAND` up for 800 ms.

**Right answer.** `RAISED n ann 400` and `FLOOR n ann`. Her hand was clearly quicker and arrived within the limit (SPEC.md, and rule 1 in NOTES.md). Her clock lost the time before she saw the question, and README.md says that one which "lost over a minute before the question appeared, as after a restart or a sleep, gives the true reaction".

**What it did.** Kim got `RAISED n cat 701`, `RANKED n cat`, `FLOOR n cat` and `RAISED n ann 1201`.

If the link instead holds Ann's `SEEN`, `PONG` and `HAND` until 600 ms after she sees the question, she gets `EARLY n ann 0`. She's then out of that question, and `CALL ann` gets `ERR cannot_call`. That also happens if her clock lost only 5 s, and Kim asked 10 s before she came back. She does get her true reaction if her clock lost nothing, or if it lost 65 s and Kim asked only 40 s before she came back.

### Bug 2. A silent pupil stays "here" for up to six minutes, not one
**Input.** Ann signs in, answers pings, and then sends nothing more. Either her program hangs while its socket stays open, or her link goes dead and drops every packet. 150 s later, Kim sends `ROLL` and asks question n, and Bob raises his hand. After his turn, Kim sends `CALL ann`.

**Right answer.** `BYE silent` and `LEFT ann` after 60 s, since NOTES.md says that a pupil's connection is "closed after 60 s of silence". So at 150 s, `ROLL` has her away, the question doesn't wait for her, and the call gets `ERR cannot_call`.

**What it did.** `LEFT ann` came after 360 s for the hung program, and 168 s for the dead link. At 150 s, in both cases, `ROLL` said `PUPIL ann here`, Bob waited the whole 3 s limit, and the call gave Ann the floor. The test "the teacher is told who comes and goes, and a silent home is dropped" sees 60 s, on its simulated network.

### For the owner to decide
I saw each of these, and each could hurt someone. README.md or NOTES.md already allows the first six.
1. **A call can go ahead of a slow home's hand.** Ann's link takes 1 s each way, and she raises her hand at 300 ms. Kim sees no hand for 2 s and calls on Bob, who answers before Ann's hand arrives. On a quick link, Ann would have gone first. This is an open question in NOTES.md, and it's the unfairness that SPEC.md sets out to end.
2. **If everyone starts early, the teacher is still stuck.** `CALL` gets `ERR cannot_call`, and `TELL` gets `ERR not_ranked`. This is the other open question.
3. **A child who comes back after the first answer can jump the queue.** Cat drops just before the question, comes back after Ann's answer, gets it by `RECAP`, and raises a hand at 300 ms. She gets the next turn ahead of Bob, who raised his at 2 s with no help.
4. **An early call shuts out a latecomer.** Bob first joins just after a call, in which nothing was said. His hand gets `ERR joined_late`, and he can't be called on.
5. **A tampered device wins.** It holds back its pongs, and after 2.5 s sends a hand stamped 160 ms. That beats an honest 400 ms.
6. **Removing `head` from a record of under 200 entries** loses the entries and the counts of turns. The relay starts a new record.
7. **Replacing the record's folder while the relay runs** goes unnoticed. After 250 entries I moved it away and made an empty one. The class heard the next remark, and the relay later exited with 0. The new folder was then refused as damaged, and the old one was left as it was before that remark.
8. **A doubled `NEXT` costs the next child their turn.** They get the floor and lose it at once, and can't be called on afterward.
9. **No limit on a class's size is stated.** With 400 pupils the ranking was right. With 800, half of them raising hands, the relay fell over 2 s behind. A 300 ms hand that was sent to it 2.5 s after the question, within the limit, lost to one of over 600 ms.

## 2027-01-08, of 9e9437d
A second look at the same code, where the review above didn't go. I ran the built relay on real sockets, with the same class and the default settings. There's one new bug. I didn't try the two above again.

I tried:
- Clocks that sleep or stop *after* the question has appeared, on links of 10 ms to 1.2 s each way.
- A disk on which each sync takes 0.5 to 35 s, with races, reconnections, recaps, 1.5 MB of remarks, a shutdown, and a single core. The right child won, lines kept their order, and nobody was cut off. A shutdown that couldn't save exited with 1.
- 150 turns among 30 pupils with mixed links, wrong clocks and many ties. Each went to the right child.
- 80,000 of the longest remarks with `--record`, to 200 pupils who read nothing and kept reconnecting. Memory stayed at about 170 MB.
- Homes that read 300 to 32,000 bytes a second, some through a shutdown. No `BYE` was spliced into another line.
- A restart just before a question, a sign-in that arrives late, a teacher who pauses for 230 s in the middle of a line, and 1,500 questions with the most extreme stamps in random order.

A power cut is still untried.

### Bug 3. On a slow link, the time that a device slept is left out of the reaction, and a slower hand wins
**Input.** Ann's link takes 1 s each way, and Bob's takes 1.2 s. All have answered pings for 12 s, and Kim asks question n. Ann's device shows it and sends `SEEN`. After 1 s it sleeps for 10 s, with its clock stopped and its connection open. It wakes and answers the pings that were waiting, and each later one. Ann raises her hand 3 s after that, which is 14 s after she saw the question. Bob raises his 12 s after he saw it. Each stamp is an honest reading of that device's clock.

**Right answer.** `FLOOR n bob`, with Ann timed at about 14,000 ms. Bob was 2 s quicker, his hand arrived first, and his link is the slower (SPEC.md, and rule 1 in NOTES.md). NOTES.md lets a jump go unnoticed only if it's "smaller than the round trip, or a small one just before the hand". This one is five round trips long, and 3 s before the hand.

**What it did.** Kim got `RAISED n bob 12001`, `RAISED n ann 4001`, `RANKED n ann bob` and `FLOOR n ann`.

With Ann's link at 0.8 s each way, she's timed at 14,004 ms and Bob wins. With Bob on a quick link, a sleep of 65 s went unnoticed at 0.9, 1 and 1.2 s each way, and a hand at 70 s was ranked as 5 s. So did a clock that stopped for good, at 1 and 1.2 s. At 0.8 s and below, each was timed rightly.

### For the owner to decide
I saw each of these. They're numbered on from the list above.

10. **After a restart, the first question doesn't wait for the slow homes.** The relay is killed and started again with `--record`. Kim and Ann are back at once, and Kim asks 1 s later. Bob, whose link takes 1 s each way, is back 1.5 s after that. Ann has the floor already, with 900 ms. Bob's hand at 300 ms arrives within the waiting limit, and gets `ERR joined_late`. NOTES.md says that a question waits for "anyone who left in the minute before it", but a new relay treats him as never having joined.
11. **A sleep that drops the link is left out of the reaction, even on a quick link.** Ann sees the question, and her device sleeps for 10 s. She wakes it and raises her hand, and it reconnects and sends the `HAND` before any pong, as README.md says to. Her 10.6 s was ranked as 602 ms, and beat Bob's 9 s. NOTES.md says that such a stamp is believed, but also that only a *small* jump just before the hand may go unnoticed.
12. **An abandoned sign-in can throw a child off her working connection.** Ann's `HELLO` is held up for 4 s, so after 2 s her device signs in again. When the first `HELLO` arrives, the working connection gets `BYE replaced`. The abandoned one then closes, and she's away until her device tries again.
13. **A very slow home is cut off before it's 256 KB behind.** Kim sent 243 KB of remarks at once. Homes that read steadily at 1,000 bytes a second or less, and answered each ping that reached them, were reset with no `BYE`, the soonest after about a minute. At 1,200 they stayed. With 101 KB, which is one full turn, 600 stayed and 300 didn't. This may be the server library's doing, but NOTES.md doesn't mention it.
