# The protocol
This page is for the programmer of a pupil's or a teacher's device. README.md says what the relay is for and how to run it, and NOTES.md has the finer rules.

## Lines
A device talks to the relay in lines of text over TCP. Each line from the relay is UTF-8, with no control characters or marks that change the direction of text. Times are whole milliseconds, and `n` is a question's number. Numbers count up from a random start of at most a billion, so that a line from before a restart doesn't count for a new question. A connection begins with `HELLO token`, and gets `WELCOME name teacher` or `WELCOME name pupil`. Any other first line, or one of more than 1,024 bytes, gets `BYE bad_line`. If that person is already connected, their old connection gets `BYE replaced`.

| The teacher sends | To | Result |
|-|-|-|
| `ASK text` | ask a question, dropping any open one | everyone gets `QUESTION n text` |
| `TELL text` | speak to the class | everyone gets `TEACHER text` |
| `CALL name` | call on a pupil, while no hand is waiting | once no quicker hand can be on its way, she gets `RANKED n name`, and everyone gets `FLOOR n name` |
| `NEXT` | end a turn, and go on to the next hand | everyone gets `FREE n` |
| `CLOSE` | end the question | everyone gets `CLOSED n` |
| `ROLL` | list the class | `PUPIL name here\|away turns delay clock-error` for each, and `END`. An unknown time is `-` |

| A pupil's device sends | When | Result |
|-|-|-|
| `PONG t clock` | at once, for each `PING t` | |
| `SEEN n clock` | as it first shows a question | |
| `HAND n clock` | as the hand goes up | the pupil and the teacher get `RAISED n name reaction`, or `EARLY n name reaction` for a false start |
| `SAY n text` | while the pupil holds the floor | everyone gets `ANSWER n name text` |

When the hands are ranked, the teacher gets `RANKED n name name …`, and everyone gets `FLOOR n name`. The teacher also gets `JOINED name` and `LEFT name`. A refused request gets `ERR reason`, and `BYE reason` ends a connection. src/protocol.stet lists the reasons.

After `WELCOME`, each tab counts as one space, and marks that change direction are left out. A line that still isn't a request gets `ERR bad_line`, as an empty one does, or one with another control character or bad UTF-8. A line of more than 1,024 bytes as sent, without its ending, gets one `ERR too_long`, and no part of it is acted on. Both keep the connection and change nothing, and replies keep the order of their requests. Past 65,536 bytes, a line gets `BYE bad_line`.

`clock` is the device's own clock. It may be set to anything, but should run steadily, and stamps have to be sent in the order they were made. A device that reconnects should repeat its last `SEEN` and `HAND` straight after `HELLO`, with their first stamps, before it answers a ping. A device should handle the relay's lines in order. Pings come straight after `WELCOME`, then once a second, and four times a second while a pupil is racing for the floor. A pupil who sends no line for 60 s gets `BYE silent`, but the teacher may just listen. Anyone who falls 256 KB behind in reading gets `BYE too_far_behind`.

## Calling on a pupil
When nobody raises a hand, the teacher can send `CALL name`, before the first turn or between turns. A far child's hand may be on its way, so the call first waits. Take the time from `ASK` to `CALL`. Everyone still in the race, including the pupil called, has to be known to have kept their hand down for longer than that after seeing the question. The wait also ends at the waiting limit, counted from the call. The teacher's later requests wait behind it, so replies keep their order.

The pupil then gets the floor, for an ordinary turn. Only now does the call count as a ranking, so she may then give a hint, and pupils may ask for recaps. It uses up that pupil's hand for the question, so a later `HAND` gets `ERR already_raised`. Others may raise theirs during the turn, and compete for the next one.

A call is refused as soon as one of these applies, even while it waits. It gets the first that does, and changes nothing.

| Refusal | When |
|-|-|
| `ERR bad_line` | `CALL` isn't followed by exactly one word |
| `ERR not_allowed` | a pupil sent it |
| `ERR not_open` | no question is open |
| `ERR floor_is_taken` | someone holds the floor |
| `ERR hands_are_up` | a hand is waiting for the floor |
| `ERR cannot_call` | that person isn't a pupil on the class list, isn't connected, joined too late for this question, or has had a turn or a false start on it |

## Catching up
Each `QUESTION`, `ANSWER` and `TEACHER` line that goes to the class is an entry in the record, numbered from 1, and the latest 10,000 are kept. Anyone may send `RECAP k`, for a whole number k from 0 up. They get the record's id and its latest entry's number, then the first 20 kept entries after k, and `END`, with nothing in between. From a question until its first ranking, a pupil gets `ERR not_ranked` instead.

A device keeps the id and its *place*, which is the number of the last entry that it has. Here it had entry 41 when its link dropped:

    > HELLO first-pupil-demo-token
    < WELCOME ann pupil
    < QUESTION 7301 What is 7 x 8?     a repeat, which isn't an entry
    < FLOOR 7301 ann
    > RECAP 41
    < RECORD 58210446 43
    < ENTRY 42 ANSWER 7301 ann Is it
    < ENTRY 43 ANSWER 7301 ann 56?
    < END
    < TEACHER Well done                entry 44

1. On each new connection, send `RECAP` with the place, or with 0 at first. Count no live lines until its `END`, since the recap's total covers them. After `ERR not_ranked`, ask again at the next `FLOOR` or `CLOSED`.
2. If the id has changed, it's another record, so start again from `RECAP 0`.
3. Until the entries reach the total, ask again from the last one. Wait for each `END` first, since recaps count toward the 256 KB that a connection may fall behind. If the first number is past k + 1, those in between have been dropped.
4. After an `END`, the next `QUESTION`, `ANSWER` or `TEACHER` line is entry total + 1, and so on.

**Did my last words get through?** They did if they came back as an `ANSWER`. If the link drops first, reconnect and catch up from the place that the device had when it sent them. Look for `ANSWER n name text` with the pupil's own name, counting any repeats, and allowing for tabs and marks as above. If it's there, the class was sent it, and anyone who missed it can get it. If it isn't, it never will be, because the relay ignores a connection once it has been replaced. So it's safe to say it again, if the pupil still holds the floor. If the id has changed or entries have been dropped, there's no telling.

## Clocks that sleep
Pings keep an estimate of each home's delay and clock error, which the relay uses to notice a clock that jumps, and to time its next ping. If a clock is seen to stop or jump while a child thinks, the reaction is timed by when the lines arrive, which is right on a steady link. The relay can only go by the lines, so the clock is still believed in these cases, and a sleep is then left out of the reaction:
- The sleep or jump is no longer than the round trip, give or take the time between pings.
- The `HAND` arrives before the pong that would show it. A sleep of any length that drops the link just before the hand is like this, since the device repeats its `HAND` before it answers a ping.

A clock that lost time before the question appeared is believed, if its home was away for a minute or more. But the lines may not show that if the device was first sent the question on an earlier connection, and its `SEEN` comes ahead of this one's first pong, as a repeat does. The reaction is then timed by when the lines arrive, once a pong has shown the loss.
