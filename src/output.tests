import server/scenarios { CommandResult, run_command, write_file }
import ./fixtures { syllogism }
import ./main { refusal, with_tool }

test "a formula of more than 60 characters pushes only its own reason to the right" with scenarios {
  input = """
    theorem wide: CNNNNNNNNNNNNNNNNNNNNNNNNNNNNNNNNNNNNNNNNNNNNNNNNNNNNq1CpCqp
      1. CpCqp by A1
      2. CNNNNNNNNNNNNNNNNNNNNNNNNNNNNNNNNNNNNNNNNNNNNNNNNNNNNq1CpCqp by A1 1
    """
  stdout = """
    1. CpCqp                                                         A1
    2. CCpCqpCNNNNNNNNNNNNNNNNNNNNNNNNNNNNNNNNNNNNNNNNNNNNNNNNNNNNq1CpCqp  A1
    3. CNNNNNNNNNNNNNNNNNNNNNNNNNNNNNNNNNNNNNNNNNNNNNNNNNNNNq1CpCqp  MP 2, 1

    """
  with_tool(() => { expect run_command("", input) == CommandResult { stdout } })
}

test "--stages prints the derivation before each discharge, and at the end" with scenarios {
  stdout = """
    Stage 1, before step 6: Cpq, Cqr, p |- r
    1. Cpq  Hyp
    2. Cqr  Hyp
    3. p    Hyp
    4. q    MP 1, 3
    5. r    MP 2, 4

    Stage 2, before step 7: Cpq, Cqr |- Cpr
    1. Cpq            Hyp
    2. Cqr            Hyp
    3. CCqrCpCqr      A1
    4. CpCqr          MP 3, 2
    5. CCpCqrCCpqCpr  A2
    6. CCpqCpr        MP 5, 4
    7. Cpr            MP 6, 1

    Stage 3, before step 8: Cpq |- CCqrCpr
     1. Cpq                                      Hyp
     2. CCqrCpCqr                                A1
     3. CCpCqrCCpqCpr                            A2
     4. CCCpCqrCCpqCprCCqrCCpCqrCCpqCpr          A1
     5. CCqrCCpCqrCCpqCpr                        MP 4, 3
     6. CCCqrCCpCqrCCpqCprCCCqrCpCqrCCqrCCpqCpr  A2
     7. CCCqrCpCqrCCqrCCpqCpr                    MP 6, 5
     8. CCqrCCpqCpr                              MP 7, 2
     9. CCpqCCqrCpq                              A1
    10. CCqrCpq                                  MP 9, 1
    11. CCCqrCCpqCprCCCqrCpqCCqrCpr              A2
    12. CCCqrCpqCCqrCpr                          MP 11, 8
    13. CCqrCpr                                  MP 12, 10

    Stage 4, at the end: |- CCpqCCqrCpr
     1. CCqrCpCqr                                    A1
     2. CCpCqrCCpqCpr                                A2
     3. CCCpCqrCCpqCprCCqrCCpCqrCCpqCpr              A1
     4. CCqrCCpCqrCCpqCpr                            MP 3, 2
     5. CCCqrCCpCqrCCpqCprCCCqrCpCqrCCqrCCpqCpr      A2
     6. CCCqrCpCqrCCqrCCpqCpr                        MP 5, 4
     7. CCqrCCpqCpr                                  MP 6, 1
     8. CCpqCCqrCpq                                  A1
     9. CCCqrCCpqCprCCCqrCpqCCqrCpr                  A2
    10. CCCqrCpqCCqrCpr                              MP 9, 7
    11. CCCCqrCpqCCqrCprCCpqCCCqrCpqCCqrCpr          A1
    12. CCpqCCCqrCpqCCqrCpr                          MP 11, 10
    13. CCCpqCCCqrCpqCCqrCprCCCpqCCqrCpqCCpqCCqrCpr  A2
    14. CCCpqCCqrCpqCCpqCCqrCpr                      MP 13, 12
    15. CCpqCCqrCpr                                  MP 14, 8

    """
  with_tool(() => {
    expect run_command("--stages", input: syllogism) == CommandResult { stdout }
  })
}

test "--show chooses the argument whose stages are printed" with scenarios {
  course_text = """
    lemma explosion: ~p -> p -> q
      1. assume ~p
      2.   ~q -> ~p by A1 1
      3.   p -> q by A3 2
      4. ~p -> p -> q by discharge 1, 3

    theorem middle: s -> ~r -> r -> ~s
      1. ~r -> r -> ~s by explosion
      2. s -> ~r -> r -> ~s by A1 1

    theorem last: p -> p
      1. assume p
      2. p -> p by discharge 1, 1
    """
  stdout = """
    Stage 1, at the end: |- CsCNrCrNs
    1. CNrCrNs            Lemma explosion  # step 1
    2. CCNrCrNsCsCNrCrNs  A1               # for step 2, from A1
    3. CsCNrCrNs          MP 2, 1          # step 2

    """
  with_tool(() => {
    write_file("course.proof", course_text)
    expect run_command("--stages --show middle --explain course.proof") == CommandResult { stdout }
  })
}

test "after a mistake, no stage is printed" with scenarios {
  lecture_text = """
    theorem weak: p -> q -> p
      1. assume p
      2.   assume q
      3.   q -> p by discharge 2, 1
      4.   q by repeat 2
      5. p -> q -> p by discharge 1, 3
    """
  with_tool(() => {
    write_file("lecture.proof", lecture_text)
    expect run_command("--stages lecture.proof")
      == refusal(1, "lecture.proof:5: step 4: step 2 can't be used once assumption 2 is discharged")
  })
}

test "a stage cites a lemma or a law in one row" with scenarios {
  lemmas_text = """
    lemma duns_scotus: p -> ~p -> q
      1. assume p
      2.   assume ~p
      3.     ~q -> ~p by A1 2
      4.     q by A3 3, 1
      5.   ~p -> q by discharge 2, 4
      6. p -> ~p -> q by discharge 1, 5
    """
  peirce_text = """
    theorem peirce: ((p -> q) -> p) -> p
      1. assume (p -> q) -> p
      2.   assume ~p
      3.     assume p
      4.       q by duns_scotus 3, 2
      5.     p -> q by discharge 3, 4
      6.     p by mp 1, 5
      7.   p by contradiction 2, 6, 2
      8. ((p -> q) -> p) -> p by discharge 1, 7
    """
  stdout = """
    Stage 1, before step 5: CCpqp, Np, p |- q
    1. Np      Hyp
    2. p       Hyp
    3. CpCNpq  Lemma duns_scotus
    4. CNpq    MP 3, 2
    5. q       MP 4, 1

    Stage 2, before step 7: CCpqp, Np |- p
    1. CCpqp            Hyp
    2. Np               Hyp
    3. CpCNpq           Lemma duns_scotus
    4. CNpCpNp          A1
    5. CpNp             MP 4, 2
    6. CCpCNpqCCpNpCpq  A2
    7. CCpNpCpq         MP 6, 3
    8. Cpq              MP 7, 5
    9. p                MP 1, 8

    Stage 3, before step 8: CCpqp |- p
     1. CCpqp                       Hyp
     2. CpCNpq                      Lemma duns_scotus
     3. CNpCpNp                     A1
     4. CCpCNpqCCpNpCpq             A2
     5. CCpNpCpq                    MP 4, 2
     6. CCCpNpCpqCNpCCpNpCpq        A1
     7. CNpCCpNpCpq                 MP 6, 5
     8. CCNpCCpNpCpqCCNpCpNpCNpCpq  A2
     9. CCNpCpNpCNpCpq              MP 8, 7
    10. CNpCpq                      MP 9, 3
    11. CCCpqpCNpCCpqp              A1
    12. CNpCCpqp                    MP 11, 1
    13. CCNpCCpqpCCNpCpqCNpp        A2
    14. CCNpCpqCNpp                 MP 13, 12
    15. CNpp                        MP 14, 10
    16. CCNppp                      Law clavius
    17. p                           MP 16, 15

    Stage 4, at the end: |- CCCpqpp
     1. CpCNpq                                                       Lemma duns_scotus
     2. CNpCpNp                                                      A1
     3. CCpCNpqCCpNpCpq                                              A2
     4. CCpNpCpq                                                     MP 3, 1
     5. CCCpNpCpqCNpCCpNpCpq                                         A1
     6. CNpCCpNpCpq                                                  MP 5, 4
     7. CCNpCCpNpCpqCCNpCpNpCNpCpq                                   A2
     8. CCNpCpNpCNpCpq                                               MP 7, 6
     9. CNpCpq                                                       MP 8, 2
    10. CCCpqpCNpCCpqp                                               A1
    11. CCNpCCpqpCCNpCpqCNpp                                         A2
    12. CCNppp                                                       Law clavius
    13. CCCNpCCpqpCCNpCpqCNppCCCpqpCCNpCCpqpCCNpCpqCNpp              A1
    14. CCCpqpCCNpCCpqpCCNpCpqCNpp                                   MP 13, 11
    15. CCCCpqpCCNpCCpqpCCNpCpqCNppCCCCpqpCNpCCpqpCCCpqpCCNpCpqCNpp  A2
    16. CCCCpqpCNpCCpqpCCCpqpCCNpCpqCNpp                             MP 15, 14
    17. CCCpqpCCNpCpqCNpp                                            MP 16, 10
    18. CCNpCpqCCCpqpCNpCpq                                          A1
    19. CCCpqpCNpCpq                                                 MP 18, 9
    20. CCCCpqpCCNpCpqCNppCCCCpqpCNpCpqCCCpqpCNpp                    A2
    21. CCCCpqpCNpCpqCCCpqpCNpp                                      MP 20, 17
    22. CCCpqpCNpp                                                   MP 21, 19
    23. CCCNpppCCCpqpCCNppp                                          A1
    24. CCCpqpCCNppp                                                 MP 23, 12
    25. CCCCpqpCCNpppCCCCpqpCNppCCCpqpp                              A2
    26. CCCCpqpCNppCCCpqpp                                           MP 25, 24
    27. CCCpqpp                                                      MP 26, 22

    """
  with_tool(() => {
    write_file("lemmas.proof", lemmas_text)
    write_file("peirce.proof", peirce_text)
    expect run_command("--stages lemmas.proof peirce.proof") == CommandResult { stdout }
  })
}

test "a stage reuses no line from inside a lemma" with scenarios {
  input = """
    lemma idle: q -> p -> p
      1. assume p
      2. p -> p by discharge 1, 1
      3. q -> p -> p by A1 2

    theorem again: r -> p -> p
      1. (q -> p -> q) -> p -> p by idle
      2. q -> p -> q by A1
      3. p -> p by mp 1, 2
      4. r -> p -> p by A1 3
    """
  stdout = """
    Stage 1, at the end: |- CrCpp
    1. CCqCpqCpp  Lemma idle
    2. CqCpq      A1
    3. Cpp        MP 1, 2
    4. CCppCrCpp  A1
    5. CrCpp      MP 4, 3

    """
  with_tool(() => {
    expect run_command("--stages", input) == CommandResult { stdout }
  })
}

test "a stage cites a lemma with a Polish name and numbered variables" with scenarios {
  input = """
    lemma osłabienie: p10 -> p1 -> p10
      1. p10 -> p1 -> p10 by A1
    theorem t: ~p1 -> p10 -> ~p1
      1. assume ~p1
      2.   p10 -> ~p1 by osłabienie 1
      3. ~p1 -> p10 -> ~p1 by discharge 1, 2
    """
  stdout = """
    Stage 1, before step 3: Np1 |- Cp10Np1
    1. Np1          Hyp               # step 1
    2. CNp1Cp10Np1  Lemma osłabienie  # step 3
    3. Cp10Np1      MP 2, 1           # step 2

    Stage 2, at the end: |- CNp1Cp10Np1
    1. CNp1Cp10Np1  Lemma osłabienie  # step 3

    """
  with_tool(() => {
    expect run_command("--stages --explain", input) == CommandResult { stdout }
  })
}

test "a contradiction's stage derives the step's own formula, and a law widens its column"
    with scenarios {
  input = """
    theorem twice: p -> ~~p
      h. assume p
      n.   assume ~p
      c.   ~~p by contradiction n, h, n
      d. p -> ~~p by discharge h, c
    """
  stdout = """
    Stage 1, before step c: p, Np |- NNp
    1. p         Hyp            # step h
    2. Np        Hyp            # step n
    3. CNpCpNNp  Law explosion  # for step c, to refute assumption n
    4. CpNNp     MP 3, 2        # for step c, to refute assumption n
    5. NNp       MP 4, 1        # for step c, to refute assumption n

    Stage 2, before step d: p |- NNp
    1. p                     Hyp                  # step h
    2. CNpCpNNp              Law explosion        # for step c, to refute assumption n
    3. CpCNpp                A1                   # for step c, to refute assumption n
    4. CNpp                  MP 3, 1              # for step c, to refute assumption n
    5. CCNpCpNNpCCNppCNpNNp  A2                   # for step c, to refute assumption n
    6. CCNppCNpNNp           MP 5, 2              # for step c, to refute assumption n
    7. CNpNNp                MP 6, 4              # for step c, to refute assumption n
    8. CCNpNNpNNp            Law self_refutation  # for step c, to refute assumption n
    9. NNp                   MP 8, 7              # step c

    Stage 3, at the end: |- CpNNp
     1. CNpCpNNp                       Law explosion        # for step c, to refute assumption n
     2. CpCNpp                         A1                   # for step c, to refute assumption n
     3. CCNpCpNNpCCNppCNpNNp           A2                   # for step c, to refute assumption n
     4. CCNppCNpNNp                    MP 3, 1              # for step c, to refute assumption n
     5. CCNpNNpNNp                     Law self_refutation  # for step c, to refute assumption n
     6. CCCNppCNpNNpCpCCNppCNpNNp      A1                   # for step d, to remove assumption h
     7. CpCCNppCNpNNp                  MP 6, 4              # for step d, to remove assumption h
     8. CCpCCNppCNpNNpCCpCNppCpCNpNNp  A2                   # for step d, to remove assumption h
     9. CCpCNppCpCNpNNp                MP 8, 7              # for step d, to remove assumption h
    10. CpCNpNNp                       MP 9, 2              # for step d, to remove assumption h
    11. CCCNpNNpNNpCpCCNpNNpNNp        A1                   # for step d, to remove assumption h
    12. CpCCNpNNpNNp                   MP 11, 5             # for step d, to remove assumption h
    13. CCpCCNpNNpNNpCCpCNpNNpCpNNp    A2                   # for step d, to remove assumption h
    14. CCpCNpNNpCpNNp                 MP 13, 12            # for step d, to remove assumption h
    15. CpNNp                          MP 14, 10            # step d

    """
  with_tool(() => {
    expect run_command("--stages --explain", input) == CommandResult { stdout }
  })
}

test "--explain names the steps in each stage, and an unused discharge has none" with scenarios {
  input = """
    theorem carried: r -> q -> p -> p
      1. assume r
      a.   assume s
      b.   s -> r by discharge a, 1
      2.   assume p
      3.   p -> p by discharge 2, 2
      4.   q -> p -> p by A1 3
      5. r -> q -> p -> p by discharge 1, 4
    """
  stdout = """
    Stage 1, before step 3: r, p |- p
    1. p  Hyp      # step 2

    Stage 2, before step 5: r |- CqCpp
    1. CpCCppp            A1       # for step 3, to remove assumption 2
    2. CpCpp              A1       # for step 3, to remove assumption 2
    3. CCpCCpppCCpCppCpp  A2       # for step 3, to remove assumption 2
    4. CCpCppCpp          MP 3, 1  # for step 3, to remove assumption 2
    5. Cpp                MP 4, 2  # step 3
    6. CCppCqCpp          A1       # for step 4, from A1
    7. CqCpp              MP 6, 5  # step 4

    Stage 3, at the end: |- CrCqCpp
    1. CpCCppp            A1       # for step 3, to remove assumption 2
    2. CpCpp              A1       # for step 3, to remove assumption 2
    3. CCpCCpppCCpCppCpp  A2       # for step 3, to remove assumption 2
    4. CCpCppCpp          MP 3, 1  # for step 3, to remove assumption 2
    5. Cpp                MP 4, 2  # step 3
    6. CCppCqCpp          A1       # for step 4, from A1
    7. CqCpp              MP 6, 5  # step 4
    8. CCqCppCrCqCpp      A1       # for step 5, to remove assumption 1
    9. CrCqCpp            MP 8, 7  # step 5

    """
  with_tool(() => {
    expect run_command("--stages --explain", input) == CommandResult { stdout }
  })
}

// Steps 3 and 4 both derive Cqp. Stage 2 rests only on step 3's derivation.
test "a step that derives a row again names it only in a stage that rests on that step"
    with scenarios {
  input = """
    theorem t: p -> q -> q -> p
      1. assume p
      2.   assume q
      3.     p by A1 1, 2
      4.     q -> p by A1 3
      5.   q -> q -> p by discharge 2, 4
      6. p -> q -> q -> p by discharge 1, 5
    """
  stdout = """
    Stage 1, before step 5: p, q |- Cqp
    1. p      Hyp      # step 1
    2. CpCqp  A1       # for step 3, from A1
    3. Cqp    MP 2, 1  # step 4

    Stage 2, before step 6: p |- CqCqp
    1. p                  Hyp      # step 1
    2. CpCqp              A1       # for step 3, from A1
    3. Cqp                MP 2, 1  # for step 3, from A1
    4. CCpCqpCqCpCqp      A1       # for step 5, to remove assumption 2
    5. CqCpCqp            MP 4, 2  # for step 5, to remove assumption 2
    6. CCqCpCqpCCqpCqCqp  A2       # for step 5, to remove assumption 2
    7. CCqpCqCqp          MP 6, 5  # for step 5, to remove assumption 2
    8. CqCqp              MP 7, 3  # step 5

    Stage 3, at the end: |- CpCqCqp
     1. CpCqp                      A1         # for step 3, from A1
     2. CCpCqpCqCpCqp              A1         # for step 5, to remove assumption 2
     3. CqCpCqp                    MP 2, 1    # for step 5, to remove assumption 2
     4. CCqCpCqpCCqpCqCqp          A2         # for step 5, to remove assumption 2
     5. CCqpCqCqp                  MP 4, 3    # for step 5, to remove assumption 2
     6. CCCqpCqCqpCpCCqpCqCqp      A1         # for step 6, to remove assumption 1
     7. CpCCqpCqCqp                MP 6, 5    # for step 6, to remove assumption 1
     8. CCpCCqpCqCqpCCpCqpCpCqCqp  A2         # for step 6, to remove assumption 1
     9. CCpCqpCpCqCqp              MP 8, 7    # for step 6, to remove assumption 1
    10. CpCqCqp                    MP 9, 1    # step 6

    """
  with_tool(() => {
    expect run_command("--stages --explain", input) == CommandResult { stdout }
  })
}
