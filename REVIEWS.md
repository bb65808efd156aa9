# Reviews

## 2027-01-08, of 3da05cd
I ran the built relay on real sockets, with devices that answer pings over links that lag, stall and drop. Kim teaches Ann, Bob and Cat, with the default settings. There are two bugs, and neither is in `CALL` itself.

I tried:
- Calls: repeated, to a latecomer, after false starts, and with a hand on its way.
- Clocks that sleep, the wildest stamps, silent homes, reconnecting in a turn, 100 strangers, and odd flags.
- CRLF, tabs, marks, joined emoji, no-break spaces, text that looks like the protocol, lines at both size limits, and a line cut off by a dropped link.
- Classes of 30 to 800, a pupil who floods 200,000 lines during a race, and a burst of 2 MB from the teacher.
- `--record`: 25 kills and shutdowns while saving, some through a link to the folder, with about 48,000 entries heard and none of the latest 10,000 lost or changed. Also a second relay, a file cut short, and a folder replaced while in use.

I didn't try a stalled disk or a power cut.

### Bug 1. A child whose device slept while the question was open is timed by her link
**Input.** All have answered pings. Ann's and Cat's links drop, and 1 s later Kim asks question n. While they're away, Ann's device sleeps, so its clock loses 65 s without running backward. Both come back 70 s after the drop. Each device shows the question, sends `SEEN` and answers the ping. Ann raises her hand at 400 ms and Cat at 700 ms, with honest stamps. Ann's link holds her `HAND` up for 800 ms.

**Right answer.** `RAISED n ann 400` and `FLOOR n ann`. Her hand was clearly quicker and arrived within the limit (SPEC.md, and rule 1 in NOTES.md). Her clock lost the time before she saw the question, and README.md says that one which "lost over a minute before the question appeared, as after a restart or a sleep, gives the true reaction".

**What it did.** Kim got `RAISED n cat 701`, `RANKED n cat`, `FLOOR n cat` and `RAISED n ann 1201`.

If the link instead holds Ann's `SEEN`, `PONG` and `HAND` until 600 ms after she sees the question, she gets `EARLY n ann 0`. She's then out of that question, and `CALL ann` gets `ERR cannot_call`. That also happens if her clock lost only 5 s, and Kim asked 10 s before she came back. She does get her true reaction if her clock lost nothing, or if it lost 65 s and Kim asked only 40 s before she came back.

### Bug 2. A silent pupil stays "here" for up to six minutes, not one
**Input.** Ann signs in, answers pings, and then sends nothing more. Either her program hangs while its socket stays open, or her link goes dead and drops every packet. 150 s later, Kim sends `ROLL` and asks question n, and Bob raises his hand. After his turn, Kim sends `CALL ann`.

**Right answer.** `BYE silent` and `LEFT ann` after 60 s, since NOTES.md says that a pupil's connection is "closed after 60 s of silence". So at 150 s, `ROLL` has her away, the question doesn't wait for her, and the call gets `ERR cannot_call`.

**What it did.** `LEFT ann` came after 360 s for the hung program, and 168 s for the dead link. At 150 s, in both cases, `ROLL` said `PUPIL ann here`, Bob waited the whole 3 s limit, and the call gave Ann the floor. The test "the teacher is told who comes and goes, and a silent home is dropped" sees 60 s, on its simulated network.

### For the owner to decide
I saw each of these, and each could hurt someone. README.md or NOTES.md already allows the first six.
1. **A call can go ahead of a slow home's hand.** Ann's link takes 1 s each way, and she raises her hand at 300 ms. Kim sees no hand for 2 s and calls on Bob, who answers before Ann's hand arrives. On a quick link, Ann would have gone first. This is an open question in NOTES.md, and it's the unfairness that SPEC.md sets out to end.
2. **If everyone starts early, the teacher is still stuck.** `CALL` gets `ERR cannot_call`, and `TELL` gets `ERR not_ranked`. This is the other open question.
3. **A child who comes back after the first answer can jump the queue.** Cat drops just before the question, comes back after Ann's answer, gets it by `RECAP`, and raises a hand at 300 ms. She gets the next turn ahead of Bob, who raised his at 2 s with no help.
4. **An early call shuts out a latecomer.** Bob first joins just after a call, in which nothing was said. His hand gets `ERR joined_late`, and he can't be called on.
5. **A tampered device wins.** It holds back its pongs, and after 2.5 s sends a hand stamped 160 ms. That beats an honest 400 ms.
6. **Removing `head` from a record of under 200 entries** loses the entries and the counts of turns. The relay starts a new record.
7. **Replacing the record's folder while the relay runs** goes unnoticed. After 250 entries I moved it away and made an empty one. The class heard the next remark, and the relay later exited with 0. The new folder was then refused as damaged, and the old one was left as it was before that remark.
8. **A doubled `NEXT` costs the next child their turn.** They get the floor and lose it at once, and can't be called on afterward.
9. **No limit on a class's size is stated.** With 400 pupils the ranking was right. With 800, half of them raising hands, the relay fell over 2 s behind. A 300 ms hand that was sent to it 2.5 s after the question, within the limit, lost to one of over 600 ms.
