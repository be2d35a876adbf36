# Home [1/6] #home

The shed has to be up before the spring rain. Everything else can drift.

## Shed [1/3] [ordered] #diy
1. [x] Clear the ground
2. [ ] Pour the base <2027-01-09>
3. [ ] Raise the walls

## Chores [0%]
- [ ] Water the plants <2027-01-04 ++1w>
- [ ] Pay the rent <2027-01-06 +1m> #money
- [ ] Sort the attic
