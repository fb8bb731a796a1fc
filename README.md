# Matched Canary Judge

This HTTP service tells a release engineer whether a rise in errors comes from a new build or from a
busy afternoon. It gives the build to some machines, compares them with similar machines that stay
on the old build, and gives each kind of hardware its own verdict.

This page shows how to run a trial, what may surprise you, and what's proved.
[REFERENCE.md](REFERENCE.md) has the routes, the settings and the exact rules.

## How a trial works

Each machine runs an *agent*, which you supply. Every minute the agent reports its machine's
requests and errors, and the reply tells it which build to run.

1. **The service pairs similar machines.** A coin picks one of each pair as the *canary*, which is
   told to upgrade. Its partner is the *control*, which holds the old build. The pairs on one kind
   of hardware are a *group*.
2. **It observes both machines,** and compares each with its *baseline*, which is the time just
   before the trial. Meanwhile it *checks* each group every minute. If the canaries are going down,
   the group becomes *suspect* and can't pass. If that's clear enough, the group is *halted* and its
   canaries are told to revert at once.
3. **It judges each group** five minutes after the observation. A pair is `silent` if its canary
   stopped reporting from the new build, and `incomplete` if its machines can't be compared. Any
   other is *complete*, and is `better`, `tied` or `worse`. A sign test then gives the *p-value*,
   which is the chance that luck alone would make so many pairs `worse` or `silent`, and so few
   `better`. Up to 5% shows harm, and up to 20% is too doubtful to pass.

| Verdict | What it means |
|-|-|
| `continue` | The build passed on this hardware, and the canaries keep it. |
| `revert` | The build did harm on this hardware, and the canaries are told to go back. |
| `insufficient_evidence` | The build wasn't shown to be safe, and the canaries are told to go back. |

## Run a trial

This example plays the agents of twenty machines, and tries a build that has five times the errors
on `arm` and is harmless on `x86`. Run it in bash, from this folder. It needs `curl` 7.82 or later,
`jq` and `openssl`. The build takes two or three minutes. The trial has the shortest times that are
allowed, and takes about twelve more.

```bash
# Start the service on an empty folder, and wait until it answers.
stet build
TOKEN=$(openssl rand -hex 16)
DATA=$(mktemp -d) ENGINEER_TOKENS=eve:$TOKEN tmp/main > example.log 2>&1 &
until curl -sf -o /dev/null 127.0.0.1:8080/healthz; do sleep 1; done
api() { curl -sS -H "authorization: Bearer $1" "127.0.0.1:8080$2" "${@:3}"; }

# This is the agent. `report arm-1 5` sends that machine's last five minutes, and obeys the reply.
declare -A key build
report() {
  local name=$1 hardware=${1%-*} errors=10 body
  if [[ $hardware == arm && ${build[$name]} == v2 ]]; then errors=50; fi
  body=$(jq -n --arg hardware $hardware --arg build ${build[$name]} "{
    \$hardware, workload: \"web\", \$build, measurements: [range(1; $2 + 1) | {
      minute: (((now / 60 | floor) - .) * 60 | todate), \$build, requests: 1000, errors: $errors
    }]}")
  build[$name]=$(api ${key[$name]} /agent/report --json "$body" |
    jq -r ".instruction.build // \"${build[$name]}\"")
}

# Enroll the machines, and give each a baseline on the old build.
machines=$(echo {arm,x86}-{1..10})
for name in $machines; do
  key[$name]=$(api $TOKEN /machines --json '{"name": "'$name'"}' | jq -r .key)
  build[$name]=v1
  report $name 5
done

# Start the trial, and report just after each minute until it's judged.
trial=$(api $TOKEN /trials --json '{"old_build": "v1", "new_build": "v2", "min_pairs": 5,
  "baseline_minutes": 5, "upgrade_minutes": 1, "observe_minutes": 5}' | jq -r .id)
while [[ $(api $TOKEN /trials/$trial | jq -r .status) == running ]]; do
  sleep $((61 - $(date +%s) % 60))
  for name in $machines; do report $name 1; done
done

# Read the verdicts, and stop the service.
api $TOKEN /trials/$trial | jq -c '.groups[] | {hardware, verdict, p_value}'
kill $!
```

The service logs to example.log, and the example ends by printing these verdicts:

    {"hardware":"arm","verdict":"revert","p_value":0.03125}
    {"hardware":"x86","verdict":"continue","p_value":1}

`ENGINEER_TOKENS` lists name:token pairs, with commas between them. The service listens on `HOST`
and `PORT` (127.0.0.1:8080), and keeps its data in the folder `DATA` (data/). To deploy it, list its
names in `HOSTS`, and put TLS in front of it.

## Limits that may surprise you

A few more terms are needed from here on:

- A canary is *failing* if its error rate is at least 50 percentage points above its baseline's.
- A machine's *kept traffic* is its observed requests divided by its baseline requests.
- A machine *moves* if it reports other hardware or another workload before the observation ends.
- A pair is *spoiled*, and can't be complete, once its control moves or reports another build.

### Why did a bad build pass?

- **Its canaries were only briefly silent, or only a few were.** A canary may miss two minutes that
  its pair doesn't need, so a build that takes every canary down that briefly can pass. A silent
  canary is just one pair against the build, so two dead ones beside eight tied pairs can pass too
  (p = 0.25).
- **Its canaries dropped it** for two minutes, or after the observation. Those minutes only count
  as silence where missing ones would.
- **Under a twentieth of its canaries were failing,** such as 49 of 1,000. They keep the build, and
  that few don't make a group suspect either.
- **The harm was short of failing, and the controls hid it.** They may have suffered alike, or been
  silent, retired or spoiled. A control spoils its pair by taking a hotfix, even after the
  observation, which can turn a `revert` into a `continue`.
- **It lost traffic, but not enough.** Lost traffic only counts once a canary's kept traffic is
  under a quarter of its control's.

### Why was a good build sent back?

- **Chance left it with insufficient evidence.** Up to 18% of harmless groups get a p-value over 5%
  and up to 20%, and their canaries go back too.
- **Repeated checks stopped it by chance.** The 5% and the 20% apply to each check alone, and a
  trial may have over a thousand. That's likeliest with noisy or often idle machines, or a low
  `halt_percent`.
- **Its agents reported late.** A check gives them two minutes to send its newest minute. Canaries
  that are further behind than their controls for all three of its minutes look down, and catching
  up doesn't undo a halt or clear a suspect group.
- **Its canaries were failing for another reason,** as when an outage elsewhere fails most requests
  on every machine.
- **There was a long outage.** A silent canary counts even if its partner is silent too. The cause
  may be an outage of the fleet or the network, one of this service for over an hour, or a jump
  ahead in its clock.
- **Its canaries got their instruction late,** because of a short outage or overload of this
  service. They're silent for the minutes that they spend on the old build.
- **Its canaries never upgraded, or you drained them without their controls.** They're silent.
- **You retired canaries** before they had reported the last observed minute. They're silent too,
  and look down to later checks, so retiring five healthy ones can halt their group.
- **Its machines often idle.** An idle canary is `worse`, but an idle control isn't `better`.

### Why is a machine on the wrong build?

- **Failing canaries keep the build until the verdict,** unless a check halts their group. A group
  of under five pairs can never be halted. Retired controls look down to a check, which can put off
  a halt or prevent it.
- **An order to revert doesn't return.** It ends when the machine reports a third build, or the old
  one at least `upgrade_minutes` after the order was given, at the halt or the trial's end. So a
  machine keeps a failed build if its upgrade lands later still, or if it's retired and enrolled
  again, even during its trial.
- **`continue` rolls out nothing further.** The canaries keep the build, and the rest is up to you.

### Why wasn't a machine paired?

- **A machine is in one pair at a time,** so a second trial only gets those that the first left
  free.
- **There may not be the most pairs possible,** where machines lack different minutes of the
  baseline. But unless a group is full, no two free machines that it leaves out are similar.
- **It was told to revert while the service's clock was ahead.** That order lasts until the time
  really comes, even if the machine is back on the old build, and no trial can use it meanwhile.

### Why did a verdict wait, or not wait?

- **Checks and verdicts wait for as long as reports can't be saved,** as when the disk is full. The
  canaries keep the new build meanwhile. A cancel only reaches agents that fetch their instruction,
  and `/healthz` still says `ok`.
- **They also wait out overload, but that rule only compares two counts:** the reports that got 503,
  and the machines that are overdue. If most 503s go to agents that retry, or to strangers, the few
  agents that don't retry aren't waited for. Dead machines are overdue too, so if there's one for
  every five refusals, trials wait until the 503s stop or those machines have been dead an hour. A
  report that's lost with no 503 from this service, as at a proxy, isn't counted.

### Can I go back to an older release?

**That takes a backup,** since an older release won't start on data that a newer one has upgraded.

## What's proved, and what's only tested

`stet prove` proves the statements below for all inputs, and `stet test --scripts` runs the tests. A
*change* is anything that a route or a job saves, including those that are added later. A pair is
*open* until its trial ends. Its canary and control are the machines that were paired, until they're
retired, and never later ones with their names.

The proofs trust the store to save and find data, and each agent to say what its machine runs. They
also rest on these things, which are **only tested**:

- The routes pass on the right machine, report, time and settings, and reply with the instructions
  and results that were saved.
- Checks and verdicts come when they're due, and wait after an outage of the service or overload.
- A machine's hardware, workload and build are saved as it reported them, and a pair's baseline is
  added up from the right minutes.
- Nothing but a report adds evidence, marks a move or spoils a pair.
- Saved data survives crashes and disk faults, and no change panics. One that did would save
  nothing.

### Pairing

**No machine is ever in two open pairs.** A pair is only made as its trial starts, of machines on
the old build that are in no open pair and aren't being sent back. It's only tested that as many
pairs are made as there can be, if the machines have the same minutes.

**Like is compared with like.** A pair's machines had the same hardware and workload. Its saved
baseline has requests on both, and the busier has at most 25% more. An observed minute is only
compared if both have it, each from its own build. Their changes in error rate are compared exactly,
in a way that favors neither. It's only tested that similar machines do get paired, and that the
coin is fair.

**A control is told to hold the old build for as long as its pair is open.** Only the canary of an
open pair that isn't halted is told to upgrade. No change splits or closes a pair before its trial
ends, and no trial is judged until five minutes after its observation, unless all of its groups with
pairs are halted. A control that reports running another build spoils its pair, unless that's
halted.

### Evidence

**A minute is counted once, and evidence is kept.** A report's whole minutes of the last hour are
taken, unless they have more errors than requests, or the machine has already sent them or a minute
over an hour later. No minute is taken twice while its machine is enrolled, even if the clock is set
back. A report counts for its own machine in its open pair, unless that's halted, and in no other
pair. No change alters a baseline, lowers a count, undoes a move or mends a spoiled pair.

**A measurement with more errors than requests is rejected for that, and never saved or counted.**
Once its report has been read, it doesn't get that report refused, or keep the other minutes from
being taken. It's only tested that such a report is read, and gets the same instruction and other
rejections as it would without that measurement.

**Silence counts against the build.** Until its group is halted, a canary is credited with just the
observed minutes that it reports from the new build. If it lacks the last one, or over two, it's
`silent`, whatever its partner did. Its missing minutes can't make its pair `incomplete`, if the
partner served requests in the rest. A pair's turning `silent` never improves a verdict, as long as
the same number of canaries are failing.

**So does lost traffic.** A canary whose kept traffic is under a quarter of its control's is never
`tied` or `better`, and its pair isn't left out for that. From a quarter up, error rates decide a
complete pair. A pair is only `better` if its canary's error rate fell or its control's rose, and
two machines with the same counts are never `worse`.

**A canary can't get out of the test by moving.** A report marks its machine as moved just if it has
other hardware or another workload than its open pair's, before the observation's end and any halt.
A canary that moved alone is `silent`, and if its control moved too, its move changes no outcome. A
canary's report never spoils its pair, and its move never helps the build in a check.

### Checks and halts

**Only a check of a group's own pairs makes it suspect or halted,** at just the thresholds in
REFERENCE.md. A check reaches every group that has pairs and isn't halted. One with no more canaries
than controls down raises no alarm, and one with every canary down halts a group of five pairs or
more. It's only tested that a trial ends once it's all halted.

**A check favors neither machine.** Given a pair's evidence and three minutes, it counts exactly the
machine that REFERENCE.md says. Swapping the two machines' counts and baselines swaps which is down
in a minute, and if those are the same, neither is. It's only tested that a check reads the right
three minutes, from each machine's own build, and still finds them after a long outage.

**No recent check is skipped.** A trial's checks are made in order, and none is passed over unless
its first minute is over an hour old. The last one comes before the verdicts, unless all of the
groups with pairs are halted sooner.

**A halt is for good.** A pair is halted just when its group is, and stays so. Until its trial ends,
its canary's only instruction is its order to revert, and its control's is to hold. No change alters
a halted group's check or its pairs, except to close them or mark a retired machine.

### Verdicts

**A group never gets `continue` if it has under `min_pairs` complete pairs, is suspect or halted, or
has a twentieth or more of its canaries failing.** A complete pair isn't spoiled, shares 80% of the
observed minutes, and had requests on both machines in the baseline and on the control since. A pair
with all of that is never `incomplete`. A canary is failing at exactly 50 points. Until its group is
halted, that goes by just the observed minutes that it reports from the new build, whatever its
control does.

**A group is only reverted for harm.** Its tally is the count of its own pairs, and its verdict
follows the table in REFERENCE.md, with the exact p-value. Unless it's halted, it never gets
`revert` if its `better` pairs are at least as many as its `worse` and `silent` ones together. Its
canaries may still be sent back for insufficient evidence.

**Verdicts are final.** No change edits or removes a trial that has ended, or its pairs.

**The right machines go back.** A group's canaries are ordered back when it's halted, or else when
its trial ends without its passing. No other machine is, and no canary twice by one trial. The order
is the machine's instruction until it's over or the machine is retired, and a trial that ends frees
its machines. It's only tested that the order is dropped once it's over.

### Retiring

**Any enrolled machine can be retired.** It leaves the fleet, and its open pair keeps its name only
as a record, marked as retired. No change removes a machine and leaves it unmarked in an open pair,
marks one that's still enrolled, or undoes a mark. It's only tested that its key gets 401 from then
on, that its place is free, and that a replacement starts with none of its minutes.

**At that moment, no trial, other pair, other machine or other machine's instruction changes.** Its
own pair only gains the mark, and a copy of its stored observed minutes from its own build. It's
only tested that later checks read that copy. They and the verdicts take it for a machine that
stopped reporting, so retiring can still change its group's verdict, and which canaries go back.

### What else is checked

The rules in src/checked_rules.stet are also checked as each change is saved, and so is one pair for
each machine, by a unique index. The rules at the end of `State.rules` are only proved.

It's tested, and not proved, who may call what, that keys are never saved, and that an agent can't
see what another reported, even its partner. Its own instruction does show whether it was paired or
sent back.

src/fleet.tests runs the real server through overlapping and canceled trials, with unreliable agents
and replaced machines. It compares each pair, check, tally, verdict and instruction with a plain
model. test/largest.py runs the built program with 10,000 machines. The scripts in slow/ take such a
fleet through a whole trial on the real clock, and are run by hand.
