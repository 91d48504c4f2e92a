# Reviews

## 2027-01-07, of 6b51461
**No bug found.** All of this went through a built program that imports the package.

- 100,000 generated requests were compared with a separate model in exact fractions. They mixed both calls, lower caps, listed changes, ceilings, offers and limits, mostly in round numbers so that rules tie. Every day count and refusal matched, and so did every level, dose and change, to a ten-thousandth.
- Listing the added changes gave exactly the same levels, doses and days (7,490 plans). Reversing the order of the listed changes altered nothing (60,000 requests).
- Limits just above a plan's largest doses changed nothing (45,741 plans). Limits exactly at them altered 228, by under 1e-8, each at one of the two ties that README.md names.
- 60,000 requests with NaN, infinities, -0, tiny or huge numbers, or extreme day counts gave no panic, and no dose that was negative, infinite or over its limit.
- Plans built to take from 1,000 to 1,000,000 days took just that many, in seconds at most.

### For the owner to decide
These follow the rules as written, but could hurt a keeper. Unless it says otherwise, each is the capped call for 200 L, with targets of 420, 8 and 1350, consumption of 4, 0.5 and 1, and strengths of 40, 5 and 50. So alkalinity uses 20 mL a day. A level that isn't given tests at its target, and any ceilings are 450, 8.5 and 1400.

1. **Added changes can take a level down for good.** Magnesium tests at 1600, with ceilings and an alkalinity limit of 20 mL. With no offer, alkalinity stays at 8 and the tank arrives in 200 days. Offer 10 to 40 L of 420, 6 and 1300 every 7 days, and five added changes take alkalinity to 6.79, where it stays. The plan runs 365 days with no day count, and `days_to_target_of(:alkalinity)` is 0. With magnesium at 1900, a limit of 21 mL and an interval of 1, alkalinity sinks to 6.44, and isn't back until day 73. Should an added change be cut to what the limit can soon dose back?
2. **A limit below consumption gets no plan, even in a crash** (the open question in NOTES.md). The uncapped call, with alkalinity at 4 and a limit of 19 mL, is refused for day 1. The ticket says that such a day gets the limit.
3. **An offer can turn a plan into that refusal.** The tests are 360, 9.5 and 1410, magnesium uses 4 a day, and there are ceilings and an alkalinity limit of 16 mL. That arrives in 3 days. Offer exactly 40 L of 360, 7 and 1300, with an interval of 1, and it's refused as `:limit_too_low(3, :alkalinity)`. An added change leaves room only for its own day.
4. **A short plan can hide a limit that won't keep up.** Alkalinity tests at 8.4, with ceilings and a limit of 4 mL, a fifth of what it uses. The plan has one day and says that the tank has arrived, though on that limit it would go on falling by 0.4 dKH a day.

## 2027-01-07, of 58e44d3
**One bug, in using the package.** I found no wrong plan.

### Bug: a program that makes a plan can't be released
Input, with Stet 20270105-b000e3838:

```sh
stet new app tool empty
cd app
stet add PATH/TO/THIS/FOLDER aquarium/reef
# Put README.md's first example in src/main.stet.
stet release
```

**The right answer** is a release in out/. SPEC.md asks for "a package that other programs import", these are README.md's own steps, and `stet release` is how a Stet program ships.

**What it did:** it built nothing, and exited with 1 and `release: FAILED: 4 claims aren't proved`. All four are the package's, so there's nothing to mend in the caller: day.stet:47, proofs/adding.stet:50, and proofs/refusals.stet:15 and 33.

- README.md's other two examples fail the same way. So do `stet release --no-tests` and `stet prove` in that program.
- `stet run`, `stet build` and `stet prove deps` pass there, and the release still fails after them. A program that only reads `daily_cap` is released.
- In the package's own folder, `stet prove --thorough` and `stet release` pass. No script in test/ releases an importer, so the gate doesn't see this.
- With the same Stet, the first example is released against fd38d44, before ceilings and offers. Against 64b05f9, before limits, it fails with 3 claims.

### What else I tried
The last review compared round numbers with a model. This one used an importer, with 40,000 generated requests in numbers that aren't round, of which 32,420 got a plan.

- Pouring each plan's milliliters into a separate simulation gave its levels, and kept to the cap over any 24 hours and to the limits.
- A shorter `max_days` or a longer `min_days` only cut or extended the plan. Scaling the volumes and limits kept its levels and days. With no offer, planning again from a day's end gave exactly the rest of the plan.
- Listing the added changes, and dropping limits that weren't reached, changed nothing. Wherever a refusal said "change less water", a tiny change was accepted for that day.
- The compiler refused twelve more ways to edit or forge a plan. With `plan_uncapped` banned, it also refused passing it, storing it and calling it for a constant.
- A request goes through JSON in an importer. 100,000 days take seconds at most under `stet run`, `stet test` and `stet eval`. Ten million take under a second when built, and 1.8 GB, as README.md warns.

### For the owner to decide
These follow the rules as written, but could hurt a keeper. The tank is the one in the review above.

1. **Planning again forgets the offer's interval.** Magnesium tests at 1500 and uses nothing, with ceilings and an offer of 10 to 40 L of 420, 8 and 1300 every 7 days. The plan changes water on days 1, 8, 15 and 22. A keeper who tests and plans afresh each morning is told to make those changes four days running. A request can't say when the last change was, and README.md warns only of the 24 hours before day 1.
2. **Planning again can double the cap, by a change that the plan adds.** Alkalinity was dosed from 7 to 8 yesterday, toward a target and a ceiling of 9 and 9.5. Today magnesium tests at 1500, and the offer is 10 to 50 L of 420, 12 and 1300. Day 1 adds 50 L, which takes alkalinity to 9, so it has risen 2 dKH in 24 hours. README.md names this gap. Should a request be able to give yesterday's levels?
3. **The uncapped call can refuse what the capped one plans.** Calcium tests at 360, and alkalinity tests at 11 and uses 2 a day, with a limit of 60 mL and `min_days` of 3. `plan` arrives in 3 days, on 40 mL a day. `plan_uncapped` lets alkalinity fall faster, and is refused as `:limit_too_low(3, :alkalinity)`. This is another side of the open question in NOTES.md.
4. **"0 days" can be said of a tank that ends the plan off its target.** It tests at its targets, magnesium uses nothing, and 40 L of 420, 8 and 1400 is listed for day 2. `days_to_target()` is 0, though magnesium stays at 1360 from then until day 365. You chose the first arrival, but no call says whether a plan ends arrived, and README.md's first example would print "At its targets after 0 days".
5. **Consumption in the wrong unit is still dosed.** A keeper converts the alkalinity test and target to 8 dKH, but leaves the consumption as 9 ppm. The plan asks for 360 mL a day, 18 times what the tank uses, which would really raise it by 8.5 dKH a day. You kept consumption's range when you limited the targets.
