# Reviews

## 2027-01-07, of 6b51461
**No bug found.** All of this went through a built program that imports the package.

- 100,000 generated requests were compared with a separate model in exact fractions. They mixed both calls, lower caps, listed changes, ceilings, offers and limits, mostly in round numbers so that rules tie. Every day count and refusal matched, and so did every level, dose and change, to a ten-thousandth.
- Listing the added changes gave exactly the same levels, doses and days (7,490 plans). Reversing the order of the listed changes altered nothing (60,000 requests).
- Limits just above a plan's largest doses changed nothing (45,741 plans). Limits exactly at them altered 228, by under 1e-8, each at one of the two ties that README.md names.
- 60,000 requests with NaN, infinities, -0, tiny or huge numbers, or extreme day counts gave no panic, and no dose that was negative, infinite or over its limit.
- Plans built to take from 1,000 to 1,000,000 days took just that many, in seconds at most.

### For the owner to decide
These follow the rules as written, but could hurt a keeper. Unless it says otherwise, each is the capped call for 200 L, with targets of 420, 8 and 1350, consumption of 4, 0.5 and 1, and strengths of 40, 5 and 50. So alkalinity uses 20 mL a day. A level that isn't given tests at its target, and any ceilings are 450, 8.5 and 1400.

1. **Added changes can take a level down for good.** Magnesium tests at 1600, with ceilings and an alkalinity limit of 20 mL. With no offer, alkalinity stays at 8 and the tank arrives in 200 days. Offer 10 to 40 L of 420, 6 and 1300 every 7 days, and five added changes take alkalinity to 6.79, where it stays. The plan runs 365 days with no day count, and `days_to_target_of(:alkalinity)` is 0. With magnesium at 1900, a limit of 21 mL and an interval of 1, alkalinity sinks to 6.44, and isn't back until day 73. Should an added change be cut to what the limit can soon dose back?
2. **A limit below consumption gets no plan, even in a crash** (the open question in NOTES.md). The uncapped call, with alkalinity at 4 and a limit of 19 mL, is refused for day 1. The ticket says that such a day gets the limit.
3. **An offer can turn a plan into that refusal.** The tests are 360, 9.5 and 1410, magnesium uses 4 a day, and there are ceilings and an alkalinity limit of 16 mL. That arrives in 3 days. Offer exactly 40 L of 360, 7 and 1300, with an interval of 1, and it's refused as `:limit_too_low(3, :alkalinity)`. An added change leaves room only for its own day.
4. **A short plan can hide a limit that won't keep up.** Alkalinity tests at 8.4, with ceilings and a limit of 4 mL, a fifth of what it uses. The plan has one day and says that the tank has arrived, though on that limit it would go on falling by 0.4 dKH a day.
