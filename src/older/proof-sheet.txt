CHRONOGRAM PROOF SHEET

Year  858
Line  beldetün tayyibetün

Word        Letter  Value  Word total  Running total

beldetün    be          2                          2
            lam        30                         32
            dal         4                         36
            te        400         436            436

tayyibetün  tı          9                        445
            ye         10                        455
            be          2                        457
            te        400         421            857

Letters     857
Adjustment  Stated addition of 1: bir
Total       857 + 1 = 858
Year        858
Result      Exact, with a stated addition of 1
