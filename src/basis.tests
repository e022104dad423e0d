import server/scenarios { CommandResult, run_command }
import ./main { with_tool }

test "a step can cite the axioms by name, and the laws are kept apart" {
  stock = axioms_and_laws()
  expect stock.by_name.keys() == ["A1", "A2", "A3"]
  expect stock.laws.keys() == ["explosion", "clavius", "double_negation", "self_refutation"]
}

test "a contradiction uses the law, and not a lemma of the same name" with scenarios {
  input = """
    lemma clavius: p -> q -> p
      1. p -> q -> p by A1
    theorem t: ~~p -> p
      1. assume ~~p
      2.   assume ~p
      3.     ~p by clavius 2, 1
      4.   p by contradiction 2, 1, 3
      5. ~~p -> p by discharge 1, 4
    """
  stdout = """
     1. CNNpCNpNNp                                      A1         # for step 4, to refute assumption 2
     2. CCNpNNpCNpp                                     A3         # for step 4, to refute assumption 2
     3. CCCNpNNpCNppCNNpCCNpNNpCNpp                     A1         # for step 4, to refute assumption 2
     4. CNNpCCNpNNpCNpp                                 MP 3, 2    # for step 4, to refute assumption 2
     5. CCNNpCCNpNNpCNppCCNNpCNpNNpCNNpCNpp             A2         # for step 4, to refute assumption 2
     6. CCNNpCNpNNpCNNpCNpp                             MP 5, 4    # for step 4, to refute assumption 2
     7. CNNpCNpp                                        MP 6, 1    # for step 4, to refute assumption 2
     8. CNpCNNCNppNp                                    A1         # for step 4, to refute assumption 2
     9. CCNNCNppNpCpNCNpp                               A3         # for step 4, to refute assumption 2
    10. CCCNNCNppNpCpNCNppCNpCCNNCNppNpCpNCNpp          A1         # for step 4, to refute assumption 2
    11. CNpCCNNCNppNpCpNCNpp                            MP 10, 9   # for step 4, to refute assumption 2
    12. CCNpCCNNCNppNpCpNCNppCCNpCNNCNppNpCNpCpNCNpp    A2         # for step 4, to refute assumption 2
    13. CCNpCNNCNppNpCNpCpNCNpp                         MP 12, 11  # for step 4, to refute assumption 2
    14. CNpCpNCNpp                                      MP 13, 8   # for step 4, to refute assumption 2
    15. CCNpCpNCNppCCNppCNpNCNpp                        A2         # for step 4, to refute assumption 2
    16. CCNppCNpNCNpp                                   MP 15, 14  # for step 4, to refute assumption 2
    17. CCNpNCNppCCNppp                                 A3         # for step 4, to refute assumption 2
    18. CCCNpNCNppCCNpppCCNppCCNpNCNppCCNppp            A1         # for step 4, to refute assumption 2
    19. CCNppCCNpNCNppCCNppp                            MP 18, 17  # for step 4, to refute assumption 2
    20. CCCNppCCNpNCNppCCNpppCCCNppCNpNCNppCCNppCCNppp  A2         # for step 4, to refute assumption 2
    21. CCCNppCNpNCNppCCNppCCNppp                       MP 20, 19  # for step 4, to refute assumption 2
    22. CCNppCCNppp                                     MP 21, 16  # for step 4, to refute assumption 2
    23. CCNppCCCNppCNppCNpp                             A1         # for step 4, to refute assumption 2
    24. CCNppCCNppCNpp                                  A1         # for step 4, to refute assumption 2
    25. CCCNppCCCNppCNppCNppCCCNppCCNppCNppCCNppCNpp    A2         # for step 4, to refute assumption 2
    26. CCCNppCCNppCNppCCNppCNpp                        MP 25, 23  # for step 4, to refute assumption 2
    27. CCNppCNpp                                       MP 26, 24  # for step 4, to refute assumption 2
    28. CCCNppCCNpppCCCNppCNppCCNppp                    A2         # for step 4, to refute assumption 2
    29. CCCNppCNppCCNppp                                MP 28, 22  # for step 4, to refute assumption 2
    30. CCNppp                                          MP 29, 27  # for step 4, to refute assumption 2
    31. CCCNpppCNNpCCNppp                               A1         # for step 5, to remove assumption 1
    32. CNNpCCNppp                                      MP 31, 30  # for step 5, to remove assumption 1
    33. CCNNpCCNpppCCNNpCNppCNNpp                       A2         # for step 5, to remove assumption 1
    34. CCNNpCNppCNNpp                                  MP 33, 32  # for step 5, to remove assumption 1
    35. CNNpp                                           MP 34, 7   # step 5

    """
  with_tool(() => {
    expect run_command("--explain", input) == CommandResult { stdout }
  })
}
