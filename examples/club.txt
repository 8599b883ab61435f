# A school club's first term. The seniors and the juniors don't meet until the final.

contest 2026-09-12 Seniors 1
1 mallory
2 ada
3 brian
3 chen

contest 2026-09-12 Juniors 1
1 dara
2 emil
3 farah

contest 2026-10-10 Seniors 2
1 chen
2 ada
3 brian

contest 2026-10-10 Juniors 2
1 farah
2 dara
3 emil

contest 2026-11-14 Final
1 ada
2 farah
3 chen
4 dara
