# The first 40 of Łukasiewicz's theses. After the third, each comes from earlier ones by detachment.

lemma t1: CCpqCCqrCpr
  1. assume Cpq
  2. assume Cqr
  3. assume p
  4. q by mp 1, 3
  5. r by mp 2, 4
  6. Cpr by discharge 3, 5
  7. CCqrCpr by discharge 2, 6
  8. CCpqCCqrCpr by discharge 1, 7

lemma t2: CCNppp
  1. assume CNpp
  2. assume Np
  3. p by mp 1, 2
  4. p by contradiction 2, 3, 2
  5. CCNppp by discharge 1, 4

lemma t3: CpCNpq
  1. assume p
  2. assume Np
  3. CNqNp by A1 2
  4. q by A3 3, 1
  5. CNpq by discharge 2, 4
  6. CpCNpq by discharge 1, 5

lemma t4: CCCCqrCprsCCpqs
  1. CCpqCCqrCpr by t1
  2. CCCCqrCprsCCpqs by t1 1

lemma t5: CCpCqrCCsqCpCsr
  1. CCCCqrCsrCpCsrCCsqCpCsr by t4
  2. CCpCqrCCsqCpCsr by t4 1

lemma t6: CCpqCCCprsCCqrs
  1. CCCqrCprCCCprsCCqrs by t1
  2. CCpqCCCprsCCqrs by t4 1

lemma t7: CCtCCprsCCpqCtCCqrs
  1. CCpqCCCprsCCqrs by t6
  2. CCtCCprsCCpqCtCCqrs by t5 1

lemma t8: CCqrCCpqCCrsCps
  1. CCpqCCqsCps by t1
  2. CCqrCCpqCCrsCps by t7 1

lemma t9: CCCNpqrCpr
  1. CpCNpq by t3
  2. CCCNpqrCpr by t1 1

lemma t10: CpCCCNpppCCqpp
  1. CCNpqCCCNpppCCqpp by t6
  2. CpCCCNpppCCqpp by t9 1

lemma t11: CCqCCNpppCCNppp
  1. CCNppp by t2
  2. CCNCCNpppCCNpppCCNppp by t2
  3. CCqCCNpppCCNppp by t10 1, 2

lemma t12: CtCCNppp
  1. CCNtCCNpppCCNppp by t11
  2. CtCCNppp by t9 1

lemma t13: CCNpqCtCCqpp
  1. CtCCNppp by t12
  2. CCNpqCtCCqpp by t7 1

lemma t14: CCCtCCqpprCCNpqr
  1. CCNpqCtCCqpp by t13
  2. CCCtCCqpprCCNpqr by t1 1

lemma t15: CCNpqCCqpp
  1. CCNCCqppCCqppCCqpp by t2
  2. CCNpqCCqpp by t14 1

lemma t16: Cpp
  1. CCNppp by t2
  2. Cpp by t9 1

lemma t17: CpCCqpp
  1. CCNpqCCqpp by t15
  2. CpCCqpp by t9 1

lemma t18: CqCpq
  1. CqCCCNqqqq by t17
  2. CpCCNqqq by t12
  3. CqCpq by t5 1, 2

lemma t19: CCCpqrCqr
  1. CqCpq by t18
  2. CCCpqrCqr by t1 1

lemma t20: CpCCpqq
  1. CCNqpCCpqq by t15
  2. CpCCpqq by t19 1

lemma t21: CCpCqrCqCpr
  1. CqCCqrr by t20
  2. CCpCqrCqCpr by t5 1

lemma t22: CCqrCCpqCpr
  1. CCpqCCqrCpr by t1
  2. CCqrCCpqCpr by t21 1

lemma t23: CCCqCprsCCpCqrs
  1. CCpCqrCqCpr by t21
  2. CCCqCprsCCpCqrs by t1 1

lemma t24: CCCpqpp
  1. CCNpCpqCCCpqpp by t15
  2. CpCNpq by t3
  3. CCCpqpp by t23 1, 2

lemma t25: CCCprsCCpqCCqrs
  1. CCpqCCCprsCCqrs by t6
  2. CCCprsCCpqCCqrs by t21 1

lemma t26: CCCpqrCCrpp
  1. CCCpqpp by t24
  2. CCCpqrCCrpp by t25 1

lemma t27: CCCpqqCCqpp
  1. CCCpqqCCqpp by t26
  2. CCCpqqCCqpp by t16 1

lemma t28: CCCCrppsCCCpqrs
  1. CCCpqrCCrpp by t26
  2. CCCCrppsCCCpqrs by t1 1

lemma t29: CCCpqrCCprr
  1. CCCrppCCprr by t27
  2. CCCpqrCCprr by t28 1

lemma t30: CCpCpqCpq
  1. CCpqCpq by t16
  2. CCpCpqCpq by t29 1

lemma t31: CCpsCCCpqrCCsrr
  1. CCCpqrCCprr by t29
  2. CCpsCCCpqrCCsrr by t7 1

lemma t32: CCCpqrCCpsCCsrr
  1. CCpsCCCpqrCCsrr by t31
  2. CCCpqrCCpsCCsrr by t21 1

lemma t33: CCpsCCsCqCprCqCpr
  1. CCpCqrCqCpr by t21
  2. CCpsCCsCqCprCqCpr by t32 1

lemma t34: CCsCqCprCCpsCqCpr
  1. CCpsCCsCqCprCqCpr by t33
  2. CCsCqCprCCpsCqCpr by t21 1

lemma t35: CCpCqrCCpqCpr
  1. CCqrCCpqCpr by t22
  2. CCpCqrCCpqCpr by t34 1

lemma t36: CNpCpq
  1. CpCNpq by t3
  2. CNpCpq by t21 1

lemma t37: CCCpqrCNpr
  1. CNpCpq by t36
  2. CCCpqrCNpr by t1 1

lemma t38: CCpNpNp
  1. CCNppp by t2
  2. CCpNpNp by t27 1

lemma t39: CNNpp
  1. CCNppp by t2
  2. CNNpp by t37 1

lemma t40: CpNNp
  1. CCNpNNpNNp by t38
  2. CpNNp by t9 1
