# parcels

Tells a water authority when brackish water will reach its farm intakes. It takes a canal network and a pumping schedule, and prints the salinity and the age of the water at each intake over time. [Rules](#rules) can switch pumps and intakes by the salinity that they read.

Each canal is a ring of parcels, with a volume in whole litres and salt in whole milligrams. Water is poured in at one end and drained from the other, whichever way it's flowing. Parcels split at outlets and mix at junctions, and a full ring merges its two most similar neighbors, so that a season runs in fixed memory. That keeps a lone front sharp, but [it can put off a warning by weeks, or hide it](#what-merging-can-do-to-a-warning). The summary says when that may have happened.

## Running it
Build it with `stet release -o out/parcels`. Then:

    $ out/parcels example/polder.network example/dry-summer.schedule > salinity.csv
    trees: first over 400 mg/L at 2027-09-07T07:30:00Z, 6.3 hours in all, peak 900.0 mg/L
    bulbs: first over 500 mg/L at 2027-08-27T13:05:00Z, 223.8 hours in all, peak 6362.5 mg/L
    grass: never over 2000 mg/L, peak 900.0 mg/L
    water (L): 5825000000 at start + 94932000000 in - 52241760000 out - 42690240000 drawn = 5825000000 at end
    salt (mg): 1279000000000 at start + 118976850000000 in - 104031336160564 out - 15101663839436 drawn = 1122850000000 at end
    $ grep -e ^time -e '08-27T1[34].*bulbs' salinity.csv
    time,intake,salinity_mg_per_l,peak_mg_per_l,age_hours
    2027-08-27T13:00:00Z,bulbs,394.4,394.4,669.0
    2027-08-27T14:00:00Z,bulbs,6362.5,6362.5,617.9

The rows go to standard output, and the summary to standard error. A row's peak is the highest salinity since the row before. Age is the average time since the water came in from open water, or since the season began. Times are printed in UTC.

A junction starts as an equal mix of the free canals that meet there, or of its pumps if it has no free canal. Rows show that mix until water first flows there, but it counts toward no later row's peak and no warning. Water that stands after flowing does count. If none ever flows, the intake's line is like `farm: no water flowed, standing at 750.0 mg/L`.

| Option | Default | What it sets |
|-|-|-|
| `--every TIME` | `1h` | The time between rows |
| `--step TIME` | `5m` | The longest step of the simulation |
| `--parcels N` | `64` | The most parcels that a canal keeps, up to a million |
| `--as-run` | off | Prints [the schedule as it was carried out](#the-schedule-as-it-was-run), in place of the header and rows |

With the defaults, half a year of a thousand canals takes about 7 seconds and 5 MB.

No step is longer than water takes to pass through a canal or a pump, so one small sluice can turn a second's run into minutes. Standard error says so at once, and the run goes on:

    parcels: at 2027-04-01T00:00:00Z, 'sluice' limits steps to 1 s, which slows the run

The seconds are that stretch's volume divided by its flow in either direction, rounded down. Each stretch is named once a season, at the start of the first step in which they're less than a tenth of both `--step` and `--every`. Those that begin together are in declared order.

It exits with 1 for a mistake in an input, and with 2 for a wrong option or a file that it can't read or write, which includes the summary. If the reader of the rows goes away, as `head` does, it exits with 141 and no summary. If memory runs out, it exits with 102, as a thousand canals do with `--parcels 1000000` when they're given 4 GB. The schedule is read as it's simulated, so rows may have been printed before a mistake is found.

In either input, a line of over 10,000 bytes is a mistake. That counts its comment, but not its line ending.

## What merging can do to a warning
A merge replaces two parcels with their average. When a canal holds more rises and falls in salinity than it has parcels for, whole peaks are averaged away, though no salt is lost. A warning can then come late, come early or never come, a peak can be too low, and ages are blurred too.

Take one canal of 1,728,000 m³ at 150 mg/L, from a river to an intake that draws 1,000 L/s with a limit of 500, from 1 April to 1 August 2027. In each hour h of the first 120 days, the river is at 150 + 0.2h + 150 sin(0.506h) mg/L, rounded.

| `--parcels` | First over the limit | Peak in mg/L | Merging may hide a warning from |
|-|-|-|-|
| 32 | 2 July | 631 | 21 May |
| 64, the default | 2 July | 633 | 29 May |
| 100,000, where nothing merges | 2 June | 787 | |

If that season ends on 1 July, the intake is over for 215 hours without merging, and the default says:

    farm: never over 500 mg/L, peak 494.2 mg/L, but merging may hide a warning from 2027-05-29T06:05:00Z

**If a line ends like that, take the water to be over the limit from that time, until a run with more `--parcels` no longer says it.** Two small settings can agree and both be wrong. It's always enough to have more parcels than the season has steps. A step adds at most one parcel to a canal, so then nothing merges. Half a year is about 53,000 steps of five minutes, or more if a fast canal, the schedule or `--every` cuts them short, and 100,000 parcels take up to about 7 MB for each canal. A step with many parcels takes at most a few times as long as with the default, so the example with `--step 10s` takes a few seconds whatever `--parcels` is.

That time comes from the *worst salinity* that all water has. At the start, and when water comes from open water, it's the water's own salinity. Both parts of a split keep it, and a full ring's merge takes the higher of the two. Water that's drained together in one step, or mixed at a junction, takes the average by volume. The line gives the start of the first step in which the intake's worst salinity is over its limit while its water isn't, whether that's before or after `first over`.

So up to that time, or all season without that ending, every step that would be over the limit without merging counts in the hours, rounding of milligrams aside. Merging may still have brought a warning forward, added hours or changed the peak. With rules, this promise only holds up to the earliest time from which [merging may move a switch](#what-merging-can-do-to-a-switch).

## What else can move a warning
`merging may hide a warning` doesn't cover the blur of a step or of whole L/s. More parcels help with neither, and the output gives no sign of them.

- **Junctions blur a pulse.** The water that reaches a junction within one step is averaged, and that adds up from one junction to the next. Take 40 canals of 3,150 m³ in a row, at 150 mg/L and 1,000 L/s. Twenty minutes of 800 mg/L arrive with a peak of 454, so the default says `never over`. With `--step 1m` the peak is 799. So also run again with a shorter `--step`, even for a pulse that lasts several steps.
- **Flows are whole L/s,** and a litre of sea water counts at a small intake. If 1 part in 61 should come from a sea at 30,000 mg/L and the rest from a lake at 150, that makes 639. But an intake that draws 30 L/s sees 150, and one that draws 31 sees 1,113.

## The network
Each line declares one thing, above any line that names it. `#` begins a comment. A name has at most 200 bytes. Numbers are whole: volumes in m³, from 1 to a billion, and salinities in mg/L, from 0 to a million.

| Line | What it declares |
|-|-|
| `water NAME SALINITY` | Open water, such as a sea or a river, which gives or takes any amount |
| `junction NAME` | A place where canals meet, and their water mixes |
| `pump NAME FROM TO VOLUME SALINITY` | A stretch of canal whose flow the schedule sets: a pump, a sluice or a leaking lock |
| `canal NAME FROM TO VOLUME SALINITY [RESISTANCE]` | A stretch that flows freely, in either direction |
| `intake NAME JUNCTION [LIMIT]` | A farm's intake, and the salinity that it's warned above, which is 500 by default |
| `rule NAME PLACE HIGH LOW MINUTES TARGET RATE [TARGET RATE ...]` | A [rule](#rules), which overrules the schedule while the water at a place is salty |

A stretch starts full, at the given salinity, and stays full. The free canals carry whatever the pumps and intakes need, to or from open water. Where there's more than one way, water divides in inverse proportion to resistance, which is from 1 (the default) to a million.

## The schedule
It's a file, or `-` for standard input, with its lines in order of time. A time is a date, which means midnight in UTC, or like `2027-07-12T08:00:00+02:00`. The season begins at the first line that isn't a `suspend` or `resume`, even if that's `end`. Every pump and intake starts off, and a setting lasts until it's changed.

| Line | What it does |
|-|-|
| `TIME pump NAME RATE` | Sets a pump's flow in whole L/s, up to a billion. A negative one runs from TO to FROM |
| `TIME intake NAME RATE` | Sets what an intake draws, in the same units |
| `TIME water NAME SALINITY` | Changes the salinity of open water |
| `TIME suspend NAME` | [Suspends a rule](#suspending-a-rule) |
| `TIME resume NAME` | Lets a suspended rule be judged again |
| `TIME end` | Ends the season. Every schedule needs it, and only `suspend` and `resume` may follow it |

## Rules
A rule's PLACE is open water or any junction. HIGH and LOW are salinities, with LOW at most HIGH, and MINUTES is from 0 to a million. Each TARGET is a different pump or intake, with a RATE that the schedule could give it. These two shut the example's inlet while the river is brackish, and flush its harbour, which keeps all three farms under their limits:

    $ grep ^rule example/polder.rules
    rule shut   river    400   300   0        inlet 0
    rule flush  harbour  3000  2400  360      outfall 4000
    $ cat example/polder.network example/polder.rules > ruled.network
    $ out/parcels ruled.network example/dry-summer.schedule > salinity.csv
    trees: never over 400 mg/L, peak 250.0 mg/L
    bulbs: never over 500 mg/L, peak 250.0 mg/L
    grass: never over 2000 mg/L, peak 250.0 mg/L
    shut: first on at 2027-07-10T00:00:00Z, 1368.0 hours in all, starts 1
    flush: first on at 2027-07-12T06:05:00Z, 1498.9 hours in all, starts 6
    inlet: moved 72057600000 L, scheduled 73224000000 L
    outfall: moved 66395400000 L, scheduled 48816000000 L
    water (L): 5825000000 at start + 113846400000 in - 71156160000 out - 42690240000 drawn = 5825000000 at end
    salt (mg): 1279000000000 at start + 122947290000000 in - 114865779015658 out - 8286282412796 drawn = 1074228571546 at end

Rules start off. All that aren't suspended are judged once at the start of every step, after the schedule's lines for that time.
- A rule reads the open water's salinity, or the last water that flowed at its junction. Until some has, it stays off. So it acts on a junction's water a step after that arrives, and `--step` can move a switch.
- It turns on above HIGH. It turns off at or below LOW, once it has been on for MINUTES. That wait cuts no step short.
- A target runs at the RATE of the first-declared rule that's on and names it. Otherwise it runs at the schedule's latest rate, even one that was set while it was overruled.
- Only these rates in force have to be possible. If a flow is refused while rules are on, the message ends like ` (rules on: shut, flush)`.
- A shut intake still sees its junction's water, and warns.

In the summary, `scheduled` is what the schedule alone would have moved. Both directions count as positive.

**Standing water can hold a rule on.** If a rule stops all the flow at its own junction, as by shutting the only intake there, it goes on reading the salty water that turned it on, however fresh the river gets. It can then stay on for the rest of the season. Have it read a place where water keeps moving, or leave a small flow.

### Suspending a rule
A drought order can forbid flushing for weeks, and a sensor can be away for repair. This order stops the example's flushing from 15 July to 1 September. The lock's salt then creeps up the dune canal, and reaches the bulbs two days before the order is lifted. The trees and the grass stay fresh.

    $ grep ^2027 example/drought.orders
    2027-07-15 suspend flush
    2027-09-01 resume flush
    $ sort -s -k1,1 example/dry-summer.schedule example/drought.orders > drought.schedule
    $ out/parcels ruled.network drought.schedule > salinity.csv
    trees: never over 400 mg/L, peak 250.0 mg/L
    bulbs: first over 500 mg/L at 2027-08-30T07:05:00Z, 40.9 hours in all, peak 6175.0 mg/L
    grass: never over 2000 mg/L, peak 250.0 mg/L
    shut: first on at 2027-07-10T00:00:00Z, 1368.0 hours in all, starts 1
    flush: first on at 2027-07-12T06:05:00Z, 251.7 hours in all, starts 7, suspended 1152.0 hours
    inlet: moved 72057600000 L, scheduled 73224000000 L
    outfall: moved 50492400000 L, scheduled 48816000000 L
    water (L): 5825000000 at start + 97257600000 in - 54567360000 out - 42690240000 drawn = 5825000000 at end
    salt (mg): 1279000000000 at start + 118800090000000 in - 109505064104013 out - 9451175895987 drawn = 1122850000000 at end

If it's lifted on 15 August, all three farms stay under their limits.

- A suspended rule is off from exactly that time, even within its MINUTES. Its targets follow the next rule that's on, or else the schedule. It isn't judged, so it notes no `may move a switch` time meanwhile.
- From exactly the time of `resume`, it's judged like any rule that's off. Turning on is then a new start, with a new wait.
- Of the lines for one rule at one time, only the last counts. Suspending a suspended rule, or resuming one that isn't, leaves it as it is and cuts no step short.
- Orders before the season only decide which rules begin suspended, as if they were dated at its start, so hours suspended count only within the season. Orders after `end` change nothing. Both still have to name a rule, and be in order of time.
- Suspending a rule for the whole season gives the same rows, intake lines and accounts as leaving it out of the network.

### What merging can do to a switch
Merging can make a rule switch earlier or later. So water also has a *best salinity*, which is kept like the worst, except that a full ring's merge takes the lower. The first time that reading the worst or the best would have decided otherwise is added to the rule's line:

    stop: never on, but merging may move a switch from 2027-04-01T00:10:00Z

Before the earliest such time, or throughout if there's none, every rule switches as it would with room for every parcel, rounding of milligrams aside. After it the flows may differ, and so may any other rule or intake, whatever its own line says. Run again with more `--parcels` until no line says it.

### The schedule as it was run
`--as-run` prints a schedule for the pump crews, with the same summary. At the start of each step, there's a line for each open water, pump or intake that the schedule named at that time, or whose rate in force differs from the last step's, which is 0 at first. It gives the value in force. Open waters come first, then pumps and then intakes, each in declared order, and the last line is `end`.

    $ out/parcels ruled.network example/dry-summer.schedule --as-run 2> summary | grep -e 07-10 -e end
    2027-07-10T00:00:00Z water river 900
    2027-07-10T00:00:00Z pump inlet 0
    2027-10-01T00:00:00Z end

It has no `suspend` or `resume` lines, but just the changes of rate that result. If one of those lines cuts a step short, and there's nothing else to print for that time, the rate in force of one of that rule's targets is repeated. That keeps the steps the same when the schedule is run again.

Run on the network without its rules, and with the same `--every`, `--step` and `--parcels`, that schedule gives exactly the same rows, intake lines and accounts.

## What's proved, and what's tested
The proofs cover every call that returns. They don't show that a run finishes, or that it never panics.

Proved of a parcel and of a canal:
- Splitting or merging parcels, and pouring into or draining a canal, conserve water and salt exactly.
- Parcels never overtake each other in a canal. New water goes at an end, draining takes only from an end, and all the other parcels keep their order.
- Salt leaves a canal with its water. A partly drained parcel gives up just its share, rounded down to a milligram.
- A full ring merges two neighbors, and no other two neighbors are closer in salinity, compared as exact fractions. A ring with room merges nothing. Which of equally close pairs merges is only tested.
- If water is between two whole-number salinities, so is whatever is split, merged or drained from it.
- Water's salinity is always between its [best](#what-merging-can-do-to-a-switch) and its [worst](#what-merging-can-do-to-a-warning). To within a milligram, a split keeps both, a full ring's merge takes the higher worst and the lower best, and water that's drained together takes the average by volume.

Proved of the whole network:
- Every canal begins with the water and salt that it was declared with, and its room for parcels never changes.
- After every step, the canals hold just the water and salt that they began with, plus what's counted as let in, less what's counted as let out or drawn.
- What flows into a junction flows out of it. No water is left at one after a step, and every canal stays full.
- In a step, each flowing canal gives up its flow at its downstream end, and takes in as much at its upstream end. A still canal stays just as it was.
- In every step, each pump and intake moves water at its rate in force, and in that direction. That's the rate of the first-declared rule that's on and names it, or else the one that the schedule has set.
- If all the water in the network, open water included, is between two whole-number salinities, it still is after a step.

How salty the water is at each place within that range is only tested: that open water comes in at its own salinity, and that a junction passes on the average of the water that reaches it, with the average best and worst.

Proved of an intake's warning:
- It begins with the first step in which the intake sees water over its limit, and its hours count just the steps in which it does.
- The first step in which the worst salinity is over the limit while the water isn't is noted for `merging may hide a warning`, even after a warning has begun.
- Nothing counts toward it until water first flows at the intake's junction. The same goes for the season's peak, but that's only tested, as all peaks are.

Proved of a rule:
- It starts off, and stays off until it has water to read. Unless it's suspended, it turns on exactly when it reads above HIGH, and off exactly when it reads LOW or less and its wait is over.
- A suspended rule is never on, overrules nothing, and notes no time for `merging may move a switch`. Resuming a rule doesn't by itself turn it on or off.
- Until it notes such a time, any salinity from its reading's best to its worst would have decided the same. Only the first time is kept, and none is noted for water whose best and worst are equal.

It's only tested that every intake and rule is given the right water, limits and time at each step.

Checked on every run: no parcel, canal or junction is asked for more water than it has, and no number overflows. The accounts are also counted once more before the summary.

Moving the water in a step is proved to allocate no memory. That a whole season runs in fixed memory, however often rules switch, is only tested.

Also only tested:
- Reading the files and the options, and printing the rows, the as-run schedule, the summary and which stretches slow the run.
- That each line of the schedule, including `suspend` and `resume`, changes the right thing at the right time, and that possible rates aren't refused.
- That many parcels slow a run by no more than a few times.
- How water divides around loops, a junction's starting mix, the length of a step, and water age.
- That merging hides no step that's over a limit, and moves no switch, without the summary saying so, and that a run without merging never blames it.
- That the as-run schedule gives the same results without the rules.
- That suspending a rule for the whole season gives the same results as leaving it out.
- That orders before the season act as if dated at its start, and those after `end` as if left out.

The last four are tested by running generated seasons both ways. Three plain versions are also compared with the program on generated inputs:
- A list stands in for a ring, with its volumes, salt and ages.
- An exact solution checks that every canal's flow is right to within 1 L/s, up to the largest rates and resistances, and in areas that only pumps can reach.
- A plain season, which is given the program's flows, checks which stretches slow the run, every row and the summary: salinities, peaks, ages, the first time over a limit, the hours over it, what merging may hide, the lines for rules and targets, and the accounts.

Nothing bounds how early a `merging may` time can be, or how far junctions or whole L/s move a warning, and nothing has been compared with measurements from a real canal.
