# Notes

## Open questions
- SPEC.md doesn't list a profile's fields. Here a job has a role, a yacht, the yacht's type and
  length, a year and a number of months, and a certificate has a title, an issuer and an expiry date.
- It doesn't say how long a "large" yacht is, so a search gives the length, as in `length>=50`.

## What must always hold
1. The conditions that I group on one job are all met by that same job, and likewise for a
   certificate. Nobody who has such a job is missed.
2. The jobs that are shown with a candidate are that candidate's own, and are the ones that matched.
3. A count includes each candidate once, however many of their jobs match.
4. A profile comes back with exactly the jobs and certificates that I last stored with it. No
   update or merge separates them, or mixes two versions.
5. If a change is killed, or the power or the disk fails, all of it is stored or none is. A change
   that reported success is kept.
6. Commands that run at the same time act as if one ran after the other.
7. A damaged file is reported. It never gives a wrong answer.
