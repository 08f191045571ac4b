# parcels

`parcels` tells a water authority when brackish water will reach its farm intakes. You give it a canal network and a pumping schedule, and it prints the salinity and the age of the water at each intake over time. You can also try out [rules](#rules) that switch pumps and intakes when the water turns salty.

It treats each canal as a ring of parcels, each with a volume in whole litres and salt in whole milligrams. Water is poured in at one end and drained from the other, whichever way it's flowing. Parcels split at outlets and mix at junctions. A full ring merges its two most similar neighbors, so a season runs in fixed memory. Such shortcuts can move or hide a warning, so read [the limits](#limits) before you act on a result.

## A first run
Build the program with `stet release -o out/parcels`. It reads two files. The network says what there is, and in this one a ditch leads from a river to a farm:

    $ cat example/ditch.network
    water    river  150                    # Open water, at 150 mg/L.
    junction weir
    canal    ditch  river weir 10800 150   # It holds 10,800 m³, at 150 mg/L.
    intake   farm   weir 500               # It's warned above 500 mg/L.

The schedule says what happens, and when:

    $ cat example/salty-night.schedule
    2027-07-01T00:00:00Z intake farm 1000  # The farm draws 1,000 L/s.
    2027-07-01T01:00:00Z water river 900   # The river turns brackish.
    2027-07-01T06:00:00Z end

The program writes its rows to standard output, and a summary to standard error:

    $ out/parcels example/ditch.network example/salty-night.schedule > salinity.csv
    farm: first over 500 mg/L at 2027-07-01T04:00:00Z, 2.0 hours in all, peak 900.0 mg/L
    water (L): 10800000 at start + 21600000 in - 0 out - 21600000 drawn = 10800000 at end
    salt (mg): 1620000000 at start + 16740000000 in - 0 out - 8640000000 drawn = 9720000000 at end
    $ cat salinity.csv
    time,intake,salinity_mg_per_l,peak_mg_per_l,age_hours
    2027-07-01T00:00:00Z,farm,150.0,150.0,0.0
    2027-07-01T01:00:00Z,farm,150.0,150.0,1.0
    2027-07-01T02:00:00Z,farm,150.0,150.0,2.0
    2027-07-01T03:00:00Z,farm,150.0,150.0,3.0
    2027-07-01T04:00:00Z,farm,150.0,150.0,3.0
    2027-07-01T05:00:00Z,farm,900.0,900.0,3.0
    2027-07-01T06:00:00Z,farm,900.0,900.0,3.0

Water takes three hours to pass through the ditch, so the salt that enters at 01:00 reaches the farm at 04:00. The summary's first line is that warning, and its last two lines account for all the water and salt.

## The network
Each line declares one thing, and comes above any line that names it. A `#` begins a comment. All numbers are whole. Volumes are in m³, from 1 to a billion, and salinities are in mg/L, from 0 to a million.

| Line | What it declares |
|-|-|
| `water NAME SALINITY` | Open water, such as a sea or a river, which gives or takes any amount |
| `junction NAME` | A place where canals meet, and their water mixes |
| `pump NAME FROM TO VOLUME SALINITY` | A stretch of canal whose flow the schedule sets: a pump, a sluice or a leaking lock |
| `canal NAME FROM TO VOLUME SALINITY [RESISTANCE]` | A stretch that flows freely, in either direction |
| `intake NAME JUNCTION [LIMIT]` | A farm's intake, and the salinity that it's warned above, which is 500 by default |
| `rule NAME PLACE HIGH LOW MINUTES TARGET RATE [TARGET RATE ...]` | A [rule](#rules), which overrules the schedule while the water at a place is salty |

A stretch starts full, at the given salinity, and stays full. The free canals carry whatever the pumps and intakes need, to or from open water. Where there's more than one way, water divides in inverse proportion to resistance, which is from 1 (the default) to a million.

## The schedule
The schedule is a file, or `-` for standard input, and its lines are in order of time. A time is either a date, which means midnight in UTC, or is written like `2027-07-12T08:00:00+02:00`. The season begins at the first line that isn't a `suspend` or `resume`, even if that's `end`. Every pump and intake starts off, and a setting lasts until it's changed.

| Line | What it does |
|-|-|
| `TIME pump NAME RATE` | Sets a pump's flow in whole L/s, up to a billion. A negative one runs from TO to FROM |
| `TIME intake NAME RATE` | Sets what an intake draws, in the same units |
| `TIME water NAME SALINITY` | Changes the salinity of open water |
| `TIME suspend NAME` | [Suspends a rule](#suspending-a-rule) |
| `TIME resume NAME` | Lets a suspended rule be judged again |
| `TIME end` | Ends the season. Every schedule needs it, and only `suspend` and `resume` may follow it |

## The options
The options go with the two files, as in `out/parcels NETWORK SCHEDULE --every 30m`.

| Option | Default | What it sets |
|-|-|-|
| `--every TIME` | `1h` | The time between rows |
| `--step TIME` | `5m` | The longest step of the simulation |
| `--parcels N` | `64` | The most parcels that a canal keeps, up to a million |
| `--as-run` | off | Prints [the schedule as it was carried out](#the-schedule-as-it-was-run), in place of the header and rows |

## Reading the results
A row's peak is the highest salinity since the row before. Its age is the average time since the water came in from open water, or since the season began. Times are printed in UTC.

An intake sees the water at its junction, and is warned even while it's shut. If nothing flows there, it sees the last water that did, and that still counts toward its warning.

A junction starts as an equal mix of the free canals that meet there, or of its pumps if it has no free canal. Rows show that mix until water first flows there, but it counts toward no later row's peak and no warning. If none ever flows, the intake's line is like `farm: no water flowed, standing at 750.0 mg/L`.

The exit code says why a run failed:
- It's 1 for a mistake in an input. The schedule is read as it's simulated, so rows may have been printed before the mistake is found.
- It's 2 for a wrong option, or for a file that can't be read or written, which includes the summary.
- It's 102 if memory runs out.
- It's 141 if the reader of the rows goes away, as `head` does. There's then no summary.

## Rules
In a network's `rule` line, PLACE is open water or any junction. HIGH and LOW are salinities, with LOW at most HIGH, and MINUTES is from 0 to a million. Each TARGET is a different pump or intake, with a RATE that the schedule could give it.

The larger example is a polder with three farms. In a dry summer, the salt reaches two of them:

    $ out/parcels example/polder.network example/dry-summer.schedule > salinity.csv
    trees: first over 400 mg/L at 2027-09-07T07:30:00Z, 6.3 hours in all, peak 900.0 mg/L
    bulbs: first over 500 mg/L at 2027-08-27T13:05:00Z, 223.8 hours in all, peak 6362.5 mg/L
    grass: never over 2000 mg/L, peak 900.0 mg/L
    water (L): 5825000000 at start + 94932000000 in - 52241760000 out - 42690240000 drawn = 5825000000 at end
    salt (mg): 1279000000000 at start + 118976850000000 in - 104031336160564 out - 15101663839436 drawn = 1122850000000 at end

These two rules shut its inlet while the river is brackish, and flush its harbour, which keeps all three farms under their limits:

    $ grep ^rule example/polder.rules
    rule shut   river    400   300   0        inlet 0
    rule flush  harbour  3000  2400  360      outfall 4000
    $ cat example/polder.network example/polder.rules > ruled.network
    $ out/parcels ruled.network example/dry-summer.schedule > salinity.csv
    trees: never over 400 mg/L, peak 250.0 mg/L
    bulbs: never over 500 mg/L, peak 250.0 mg/L
    grass: never over 2000 mg/L, peak 250.0 mg/L
    shut: first on at 2027-07-10T00:00:00Z, 1368.0 hours in all, starts 1
    flush: first on at 2027-07-12T06:05:00Z, 1498.9 hours in all, starts 6
    inlet: moved 72057600000 L, scheduled 73224000000 L
    outfall: moved 66395400000 L, scheduled 48816000000 L
    water (L): 5825000000 at start + 113846400000 in - 71156160000 out - 42690240000 drawn = 5825000000 at end
    salt (mg): 1279000000000 at start + 122947290000000 in - 114865779015658 out - 8286282412796 drawn = 1074228571546 at end

The summary gains a line for each rule and each target. There, `scheduled` is what the schedule alone would have moved, and both directions count as positive.

Rules start off. All that aren't suspended are judged once at the start of every step, after the schedule's lines for that time.
- A rule reads the open water's salinity, or the last water that flowed at its junction. Until some has, it stays off. So it acts on a junction's water a step after that arrives, and `--step` can move a switch.
- It turns on above HIGH. It turns off at or below LOW, once it has been on for MINUTES. That wait cuts no step short.
- A target runs at the RATE of the first-declared rule that's on and names it. Otherwise it runs at the schedule's latest rate, even one that was set while it was overruled.
- Only these rates in force have to be possible. If a flow is refused while rules are on, the message ends like ` (rules on: shut, flush)`.

### Suspending a rule
A drought order can forbid flushing for weeks, and a sensor can be away for repair. The schedule's `suspend` and `resume` lines, which are called orders, allow for that. These stop the polder's flushing from 15 July to 1 September. The lock's salt then reaches the bulbs two days before flushing resumes. If it resumes on 15 August, all three farms stay under their limits.

    $ grep ^2027 example/drought.orders
    2027-07-15 suspend flush
    2027-09-01 resume flush
    $ sort -s -k1,1 example/dry-summer.schedule example/drought.orders > drought.schedule
    $ out/parcels ruled.network drought.schedule > salinity.csv 2> summary
    $ grep -e ^bulbs -e ^flush summary
    bulbs: first over 500 mg/L at 2027-08-30T07:05:00Z, 40.9 hours in all, peak 6175.0 mg/L
    flush: first on at 2027-07-12T06:05:00Z, 251.7 hours in all, starts 7, suspended 1152.0 hours

- A suspended rule is off from exactly that time, even within its MINUTES. Its targets follow the next rule that's on, or else the schedule. It isn't judged meanwhile.
- From exactly the time of `resume`, it's judged like any rule that's off. Turning on is then a new start, with a new wait.
- Of the lines for one rule at one time, only the last counts. Suspending a suspended rule, or resuming one that isn't, leaves it as it is and cuts no step short.
- Orders before the season only decide which rules begin suspended, as if they were dated at its start, so hours suspended count only within the season. Orders after `end` change nothing. Both still have to name a rule, and be in order of time.
- Suspending a rule for the whole season gives the same rows, intake lines and accounts as leaving it out of the network.

### The schedule as it was run
`--as-run` prints a schedule for the pump crews, with the same summary. At the start of each step, there's a line for each open water, pump or intake that the schedule named at that time, or whose rate in force differs from the last step's, which is 0 at first. It gives the value in force. Open waters come first, then pumps and then intakes, each in declared order, and the last line is `end`.

    $ out/parcels ruled.network example/dry-summer.schedule --as-run 2> summary | grep -e 07-10 -e end
    2027-07-10T00:00:00Z water river 900
    2027-07-10T00:00:00Z pump inlet 0
    2027-10-01T00:00:00Z end

It has no `suspend` or `resume` lines, but just the changes of rate that result. If one of those lines cuts a step short, and there's nothing else to print for that time, the rate in force of one of that rule's targets is repeated. That keeps the steps the same when the schedule is run again.

Run on the network without its rules, and with the same `--every`, `--step` and `--parcels`, that schedule gives exactly the same rows, intake lines and accounts.

## Limits
Nothing here has been compared with measurements from a real canal.

### Merging can move or hide a warning
A merge replaces two parcels with their average. That keeps a lone front sharp. But when a canal holds more rises and falls in salinity than it has parcels for, whole peaks are averaged away, though no salt is lost. A warning can then come weeks late, come early or never come, and a peak can be too low.

Take one canal of 1,728,000 m³ at 150 mg/L, from a river to an intake that draws 1,000 L/s with a limit of 500, from 1 April to 1 August 2027. In each hour h of the first 120 days, the river is at 150 + 0.2h + 150 sin(0.506h) mg/L, rounded.

| `--parcels` | First over the limit | Peak in mg/L | Merging may hide a warning from |
|-|-|-|-|
| 32 | 2 July | 631 | 21 May |
| 64, the default | 2 July | 633 | 29 May |
| 100,000, where nothing merges | 2 June | 787 | |

If that season ends on 1 July, the intake is over for 215 hours without merging, and the default says:

    farm: never over 500 mg/L, peak 494.2 mg/L, but merging may hide a warning from 2027-05-29T06:05:00Z

**If a line ends like that, take the water to be over the limit from that time, until a run with more `--parcels` no longer says it.** Two small settings can agree and both be wrong. It's always enough to have more parcels than the season has steps. A step adds at most one parcel to a canal, so then nothing merges. Half a year is about 53,000 steps of five minutes, or more if a fast canal, the schedule or `--every` cuts them short.

That time comes from the *worst salinity* that all water has. At the start, and when water comes from open water, it's the water's own salinity. Both parts of a split keep it, and a full ring's merge takes the higher of the two. Water that's drained together in one step, or mixed at a junction, takes the average by volume. The line gives the start of the first step in which the intake's worst salinity is over its limit while its water isn't, whether that's before or after `first over`.

So up to that time, or all season without that ending, every step that would be over the limit without merging counts in the hours, rounding of milligrams aside. Merging may still have brought a warning forward, added hours or changed the peak. With rules, this promise only holds up to the earliest time from which merging may move a switch.

### Merging can move a switch
Merging can make a rule switch earlier or later. So water also has a *best salinity*, which is kept like the worst, except that a full ring's merge takes the lower. The first time that reading the worst or the best would have decided otherwise is added to the rule's line:

    stop: never on, but merging may move a switch from 2027-04-01T00:10:00Z

Before the earliest such time, or throughout if there's none, every rule switches as it would with room for every parcel, rounding of milligrams aside. After it the flows may differ, and so may any other rule or intake, whatever its own line says. Run again with more `--parcels` until no line says it. Nothing bounds how early either kind of `merging may` time can be.

### Merging blurs ages
Merging blurs ages even in water of one salinity, and the output gives no sign of it. Keep the river of the canal above at 150 mg/L, and stop its intake from 1 May to 1 July. At 05:00 on 21 July the age comes out at 1228.5 hours, where 480.0 is right. More `--parcels` cures it.

### Steps and whole flows can move a warning
`merging may hide a warning` doesn't cover the blur of a step or of whole L/s. More parcels help with neither, the output gives no sign of them, and nothing bounds how far they move a warning.

- **Junctions blur a pulse.** The water that reaches a junction within one step is averaged, and that adds up from one junction to the next. Take 40 canals of 3,150 m³, end to end, at 150 mg/L and 1,000 L/s. Twenty minutes of 800 mg/L arrive with a peak of 454, so the default says `never over`. With `--step 1m` the peak is 799. So also run again with a shorter `--step`, even for a pulse that lasts several steps.
- **`--every` can decide a warning,** because rows cut steps short. That same pulse is over the limit with `--every 6m`, where its peak is 504.
- **Flows are whole L/s,** and a litre of sea water counts at a small intake. If 1 part in 61 should come from a sea at 30,000 mg/L and the rest from a lake at 150, that makes 639. But an intake that draws 30 L/s sees 150, and one that draws 31 sees 1,113.
- **The order of a network's lines can decide which way a flow is rounded,** and so whether a small intake is warned. If the sea's share is 1 part in 60 instead, an intake that draws 30 L/s sees 150 mg/L when the sea is declared first, and 1,145 when the lake is.

### Standing water can hold a rule on
If a rule stops all the flow at its own junction, as by shutting the only intake there, it goes on reading the salty water that turned it on, however fresh the river gets. It can then stay on for the rest of the season. Have it read a place where water keeps moving, or leave a small flow.

### Sizes, time and memory
A name has at most 200 bytes. In either input, a line of over 10,000 bytes is a mistake. That counts its comment, but not its line ending.

With the defaults, half a year of a thousand canals takes about 7 seconds and 5 MB. With 100,000 parcels, each canal takes up to about 7 MB. With `--parcels 1000000`, a thousand canals run out of memory when they're given 4 GB. A step with many parcels takes at most a few times as long as with the default, so the polder with `--step 10s` takes a few seconds whatever `--parcels` is.

No step is longer than water takes to pass through a canal or a pump, so one small sluice can turn a second's run into minutes. Standard error says so at once, and the run goes on:

    parcels: at 2027-04-01T00:00:00Z, 'sluice' limits steps to 1 s, which slows the run

The seconds are that stretch's volume divided by its flow in either direction, rounded down. Each stretch is named once a season, at the start of the first step in which they're less than a tenth of both `--step` and `--every`. Those that begin together are in declared order.

## What's proved, and what's only tested
The proofs cover every call that returns. They don't show that a run finishes, or that it never panics.

These are proved of a parcel and of a canal:
- Splitting, mixing or merging parcels, and pouring into or draining a canal, conserve water and salt exactly.
- Parcels never overtake each other in a canal. New water goes at an end, draining takes only from an end, and all the other parcels keep their order.
- Salt leaves a canal with its water. A partly drained parcel gives up just its share, rounded down to a milligram.
- A full ring merges two neighbors, and no other two neighbors are closer in salinity, compared as exact fractions. A ring with room merges nothing. Which of equally close pairs merges is only tested.
- If water is between two whole-number salinities, so is whatever is split, mixed, merged or drained from it.
- Water's salinity is always between its [best](#merging-can-move-a-switch) and its [worst](#merging-can-move-or-hide-a-warning). To within a milligram, a split keeps both, a full ring's merge takes the higher worst and the lower best, and water that's drained together takes the average by volume.

These are proved of the whole network:
- Every canal begins with the water and salt that it was declared with, and its room for parcels never changes.
- After every step, the canals hold just the water and salt that they began with, plus what's counted as let in, less what's counted as let out or drawn.
- What flows into a junction flows out of it. No water is left at one after a step, and every canal stays full.
- In a step, each flowing canal gives up its flow at its downstream end, and takes in as much at its upstream end. A still canal stays just as it was.
- In every step, each pump and intake moves water at its rate in force, and in that direction. That's the rate of the first-declared rule that's on and names it, or else the one that the schedule has set.
- If all the water in the network, open water included, is between two whole-number salinities, it still is after a step.

How salty the water is at each place within that range is only tested: that open water comes in at its own salinity, and that a junction passes on the average of the water that reaches it, with the average best and worst.

These are proved of an intake's warning:
- It begins with the first step in which the intake sees water over its limit, and its hours count just the steps in which it does.
- The first step in which the worst salinity is over the limit while the water isn't is noted for `merging may hide a warning`, even after a warning has begun.
- Nothing counts toward it until water first flows at the intake's junction. The same goes for the season's peak, but that's only tested, as all peaks are.

These are proved of a rule:
- It starts off, and stays off until it has water to read. Unless it's suspended, it turns on exactly when it reads above HIGH, and off exactly when it reads LOW or less and its wait is over.
- A suspended rule is never on, overrules nothing, and notes no time for `merging may move a switch`. Resuming a rule doesn't by itself turn it on or off.
- Until it notes such a time, any salinity from its reading's best to its worst would have decided the same. Only the first time is kept, and none is noted for water whose best and worst are equal.

It's only tested that every intake and rule is given the right water, limits and time at each step.

Every run checks that no parcel, canal or junction is asked for more water than it has, and that no number overflows. The accounts are also counted once more before the summary.

Moving the water in a step is proved to allocate no memory. That a whole season runs in fixed memory, however often rules switch, is only tested.

These things are only tested too:
- The files and the options are read rightly, and the rows, the as-run schedule, the summary and the stretches that slow the run are printed rightly.
- Each line of the schedule, including `suspend` and `resume`, changes the right thing at the right time, and possible rates aren't refused.
- Many parcels slow a run by no more than a few times.
- Water divides around loops as described, and a junction's starting mix, the length of a step and the age of water are as described too.
- Merging hides no step that's over a limit, and moves no switch, without the summary saying so. A run without merging never blames it.
- The as-run schedule gives the same results without the rules.
- Suspending a rule for the whole season gives the same results as leaving it out.
- Orders before the season act as if dated at its start, and those after `end` as if left out.

The last four are tested by running generated seasons both ways. Three plain versions are also compared with the program on generated inputs:
- A list stands in for a ring, with its volumes, salt and ages.
- An exact solution checks that every canal's flow is right to within 1 L/s, up to the largest rates and resistances, and in areas that only pumps can reach.
- A plain season, which is given the program's flows, checks which stretches slow the run, every row and the summary: salinities, peaks, ages, the first time over a limit, the hours over it, what merging may hide, the lines for rules and targets, and the accounts.
