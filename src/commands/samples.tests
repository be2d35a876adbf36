// Notes that the tests of several commands start from.

pub const miscounted_notes =
  "# Home [9/9] [%]\r\n- [X] Sweep [/]\r\n- [ ] Paint [0/1]\r\n\t- [ ] Buy" + "\r\n# Inbox [/]"

pub const shed_notes = "# Shed [0/2] [ordered]\n1. [ ] Base\n2. [ ] Walls\n"

pub const budget_notes = "- [ ] Budget [ordered]\n  This has to cover all of\n"
  + "  2027. Do these [3/12] in turn:\n    - [ ] Ask\n    - [ ] Submit [2/2]\n      - [ ] Sign\n"
