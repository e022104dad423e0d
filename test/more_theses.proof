# 210 more theses, each derived from earlier ones. Read this after theses.proof.

lemma t41: CCpCqrCCqCrsCpCqs
  1. CCqCrsCCqrCqs by t35
  2. CCpCqrCCqCrsCpCqs by t5 1

lemma t42: CCCpqCCqppCCqpp
  1. CCCpqqCCqpp by t27
  2. CCCpqCCqppCCqpp by t29 1

lemma t43: CCNpqCCrsCCstCCqpp
  1. CCCrtCCqppCCrsCCstCCqpp by t25
  2. CCNpqCCrsCCstCCqpp by t14 1

lemma t44: CCCpCCqrrsCCstCCNrqt
  1. CCCpCCqrrtCCNrqt by t14
  2. CCCpCCqrrsCCstCCNrqt by t25 1

lemma t45: CCpCNqrCCCprqq
  1. CCNqCprCCCprqq by t15
  2. CCpCNqrCCCprqq by t23 1

lemma t46: CpCCCqprr
  1. CCCqprCpr by t19
  2. CpCCCqprr by t21 1

lemma t47: CCCpqCqrCCCpsqCCpqr
  1. CCCpsqCCpqq by t29
  2. CCCpqCqrCCCpsqCCpqr by t41 1

lemma t48: CCNppCqp
  1. CqCCNppp by t12
  2. CCNppCqp by t21 1

lemma t49: CCCpqqCCpqq
  1. CCCqpCCpqqCCpqq by t42
  2. CCCpqqCCpqq by t19 1

lemma t50: CNCCCpqCqrCCCpsqCCpqrt
  1. CCCpqCqrCCCpsqCCpqr by t47
  2. CNCCCpqCqrCCCpsqCCpqrt by t3 1

lemma t51: CNpCCqrCpCCrst
  1. CCpCCqstCCqrCpCCrst by t7
  2. CNpCCqrCpCCrst by t37 1

lemma t52: CCCpqrCCCCCspttrr
  1. CpCCCsptt by t46
  2. CCCpqrCCCCCspttrr by t31 1

lemma t53: CCppCpp
  1. CCppCCppCpp by t1
  2. CCppCpp by t30 1

lemma t54: NNCCCpCqrsCCqCprs
  1. CCCpCqrsCCqCprs by t23
  2. NNCCCpCqrsCCqCprs by t40 1

lemma t55: CCpCNqrCCstCCtuCCCprqq
  1. CCNqCprCCstCCtuCCCprqq by t43
  2. CCpCNqrCCstCCtuCCCprqq by t23 1

lemma t56: CCCpqCNrsCCtpCCpqCCsrr
  1. CCNrsCCtpCCpqCCsrr by t43
  2. CCCpqCNrsCCtpCCpqCCsrr by t34 1

lemma t57: CCpqNNCCqrCpr
  1. CCCqrCprNNCCqrCpr by t40
  2. CCpqNNCCqrCpr by t4 1

lemma t58: CCCpqCrCNpsCrCNps
  1. CNpCpq by t36
  2. CCCpqCrCNpsCrCNps by t33 1

lemma t59: CNpCNCpqr
  1. CCpqCNCpqr by t3
  2. CNpCNCpqr by t37 1

lemma t60: CCpCqrCNsCpCsCCrtu
  1. CNsCCqrCsCCrtu by t51
  2. CCpCqrCNsCpCsCCrtu by t5 1

lemma t61: CCpqCCqrCCCstss
  1. CNsCst by t36
  2. CCpqCCqrCCCstss by t43 1

lemma t62: CCCpqrCCrCCqppCCqpp
  1. CCCpqCCqppCCqpp by t42
  2. CCCpqrCCrCCqppCCqpp by t32 1

lemma t63: CCCCpqCCqCrCpsCrCpstt
  1. CCpqCCqCrCpsCrCps by t33
  2. CCCCpqCCqCrCpsCrCpstt by t20 1

lemma t64: CNpCCqCprCpr
  1. CCprCCqCprCpr by t17
  2. CNpCCqCprCpr by t37 1

lemma t65: CNCCNppCqpr
  1. CCNppCqp by t48
  2. CNCCNppCqpr by t3 1

lemma t66: CpCqp
  1. CCNppCqp by t48
  2. CpCqp by t19 1

lemma t67: CCpqNNCCCprsCCqrs
  1. CCCqrCprNNCCCprsCCqrs by t57
  2. CCpqNNCCCprsCCqrs by t4 1

lemma t68: CpCNCCNqqCrqs
  1. CNCCNqqCrqs by t65
  2. CpCNCCNqqCrqs by t66 1

lemma t69: CpCCqrNNCCrsCqs
  1. CCqrNNCCrsCqs by t57
  2. CpCCqrNNCCrsCqs by t18 1

lemma t70: CCCpCCqCrsCCqrCqstt
  1. CCqCrsCCqrCqs by t35
  2. CCCpCCqCrsCCqrCqstt by t46 1

lemma t71: NNCCCCCpqqrsCCCCpqqrs
  1. CCCpqqCCpqq by t49
  2. NNCCCCCpqqrsCCCCpqqrs by t67 1

lemma t72: CCCNpqrCCCNCpstrr
  1. CNpCNCpst by t59
  2. CCCNpqrCCCNCpstrr by t31 1

lemma t73: CCNpqCNrCsCrCCptu
  1. CCsCCqppCNrCsCrCCptu by t60
  2. CCNpqCNrCsCrCCptu by t14 1

lemma t74: CCCCpqqrCCCstss
  1. CCCpuqCCpqq by t29
  2. CCCCpqqrCCCstss by t61 1

lemma t75: CCCCNppqrCCCspqr
  1. CCNppCsp by t48
  2. CCCCNppqrCCCspqr by t6 1

lemma t76: CNpCCqrCpCCCsrtu
  1. CCqrCCsqCsr by t22
  2. CNpCCqrCpCCCsrtu by t60 1

lemma t77: CCCCNpppqCCCrsrr
  1. CtCCNppp by t12
  2. CCCCNpppqCCCrsrr by t61 1

lemma t78: NNCCpCqrCNsCpCsCCrtu
  1. CCpCqrCNsCpCsCCrtu by t60
  2. NNCCpCqrCNsCpCsCCrtu by t40 1

lemma t79: CCpqCCqrCCsCqrCqr
  1. CCqrCNCqrs by t3
  2. CCpqCCqrCCsCqrCqr by t56 1

lemma t80: CCCpCCCCNqqrsCCCtqrsuu
  1. CCCCNqqrsCCCtqrs by t75
  2. CCCpCCCCNqqrsCCCtqrsuu by t46 1

lemma t81: CCpqCCqrCCCCCsNtuutt
  1. CCCsNtuCNtu by t19
  2. CCpqCCqrCCCCCsNtuutt by t55 1

lemma t82: NNCCCpqrCCrCCqppCCqpp
  1. CCCpqrCCrCCqppCCqpp by t62
  2. NNCCCpqrCCrCCqppCCqpp by t40 1

lemma t83: CCpqCCrCpqCpq
  1. CCCsCCCCNttuvCCCwtuvpp by t80
  2. CCpqCCrCpqCpq by t79 1

lemma t84: CCCCCpqppCCNrrrCCNrrr
  1. CCCCNrrrCCCpqppCCCpqpp by t77
  2. CCCCCpqppCCNrrrCCNrrr by t27 1

lemma t85: CCpqCCrCstCCrsCrt
  1. CCCCquCpuCCrCstCCrsCrtCCpqCCrCstCCrsCrt by t4
  2. CCpqCCrCstCCrsCrt by t70 1

lemma t86: CNpCCqCrCstCpCCCrCstuv
  1. CCqCrCstCCsqCrCst by t34
  2. CNpCCqCrCstCpCCCrCstuv by t60 1

lemma t87: CCCCCNCpqrsstCCCNpust
  1. CCCNpusCCCNCpqrss by t72
  2. CCCCCNCpqrsstCCCNpust by t1 1

lemma t88: CNpCqCpCCqrs
  1. CqCtq by t66
  2. CNpCqCpCCqrs by t60 1

lemma t89: CCpCqrCsCCpqCpr
  1. CCsCCpCqrCCpqCprCCpCqrCsCCpqCpr by t21
  2. CCpCqrCsCCpqCpr by t70 1

lemma t90: CCCCpCqrCCpqCprss
  1. CCsCCpCqrCCpqCprCCpCqrCCpqCpr by t85
  2. CCCCpCqrCCpqCprss by t27 1

lemma t91: CCpCNNqqCNNqq
  1. CNNqq by t39
  2. CCpCNNqqCNNqq by t83 1

lemma t92: CpCCCqrqCCqrr
  1. CCqrCqr by t16
  2. CpCCCqrqCCqrr by t89 1

lemma t93: CCCpqrCCCstsCCstt
  1. CCCNqqrCCCstsCCstt by t92
  2. CCCpqrCCCstsCCstt by t75 1

lemma t94: CpCCqrCCrCsCqtCsCqt
  1. CCqrCCrCsCqtCsCqt by t33
  2. CpCCqrCCrCsCqtCsCqt by t66 1

lemma t95: CNpCqCpCCrst
  1. CNrNNNr by t40
  2. CNpCqCpCCrst by t73 1

lemma t96: CCCpqpCCpqq
  1. CCrsCCtrCts by t22
  2. CCCpqpCCpqq by t93 1

lemma t97: CCpqCpCCrCstCCrsCrt
  1. CCCqCCrCstCCrsCrtCpCCrCstCCrsCrtCpCCrCstCCrsCrt by t70
  2. CCpqCpCCrCstCCrsCrt by t4 1

lemma t98: CpCCqCCrqsCqs
  1. CqCCCrqss by t46
  2. CpCCqCCrqsCqs by t89 1

lemma t99: CCCCpqCCrCpqCpqsCCtps
  1. CCtpCCpqCCrCpqCpq by t79
  2. CCCCpqCCrCpqCpqsCCtps by t1 1

lemma t100: CCpCCqprCpr
  1. CNsCtCsCCuvw by t95
  2. CCpCCqprCpr by t98 1

lemma t101: CCCNpqrCCrCNCpstCNCpst
  1. CCCCNCpstrrCCrCNCpstCNCpst by t26
  2. CCCNpqrCCrCNCpstCNCpst by t87 1

lemma t102: CCCCpqCprsCCCCCtNuvvuu
  1. CCCpCqrCCpqCprCCCCpqCprsCCCCCtNuvvuu by t81
  2. CCCCpqCprsCCCCCtNuvvuu by t90 1

lemma t103: CCCpqrCCsCtuCCstCsu
  1. CCCNqqrCCsCtuCCstCsu by t85
  2. CCCpqrCCsCtuCCstCsu by t75 1

lemma t104: CpCNpCCqCrsCCqrCqs
  1. CCNptCNpCCqCrsCCqrCqs by t97
  2. CpCNpCCqCrsCCqrCqs by t9 1

lemma t105: CCpqCCqCrCpsCrCps
  1. CNCCpqCCqCrCpsCrCpsCCpqCCqCrCpsCrCps by t94
  2. CCpqCCqCrCpsCrCps by t2 1

lemma t106: CNpCqCpCCCCCrstuvw
  1. CCqCCCCNsstuCCCrstuCNpCqCpCCCCCrstuvw by t60
  2. CNpCqCpCCCCCrstuvw by t80 1

lemma t107: CCpqCpCCCrsrCCrss
  1. CqCCCrsrCCrss by t92
  2. CCpqCpCCCrsrCCrss by t22 1

lemma t108: CpCCCCNqrsqCCCNqrss
  1. CCCNqrsCqs by t9
  2. CpCCCCNqrsqCCCNqrss by t89 1

lemma t109: CCpqCCCCCrNsttss
  1. CCCCuCvwCCuvCuwpp by t90
  2. CCpqCCCCCrNsttss by t81 1

lemma t110: CCCCCpNqrrqq
  1. CCCstCsuCCCsuCvCCstwCvCCstw by t105
  2. CCCCCpNqrrqq by t102 1

lemma t111: CCNpqCCCNpqrCCqpp
  1. CCNpqCCsCNpqCCCNpqrCCqpp by t43
  2. CCNpqCCCNpqrCCqpp by t100 1

lemma t112: CCCpqrCCCCCsNtuutt
  1. CCCNqqrCCCCCsNtuutt by t109
  2. CCCpqrCCCCCsNtuutt by t75 1

lemma t113: CCCCpqqrCCCstsCCstt
  1. CCCCpqqrCCCqupr by t28
  2. CCCCpqqrCCCstsCCstt by t107 1

lemma t114: CCCCNpqrpCCCNpqrr
  1. CCstCCtCuCsvCuCsv by t105
  2. CCCCNpqrpCCCNpqrr by t108 1

lemma t115: CpCCqNqCqCCrCstCCrsCrt
  1. CqCNqCCrCstCCrsCrt by t104
  2. CpCCqNqCqCCrCstCCrsCrt by t89 1

lemma t116: CCpNpCpCCqCrsCCqrCqs
  1. CCCCtuuvCCCuwtv by t28
  2. CCpNpCpCCqCrsCCqrCqs by t115 1

lemma t117: CCCpCCqCrsCCqrCqspp
  1. CCpNpCpCCqCrsCCqrCqs by t116
  2. CCCpCCqCrsCCqrCqspp by t26 1

lemma t118: CpCCqNCCNrrCsrCqt
  1. CqCNCCNrrCsrt by t68
  2. CpCCqNCCNrrCsrCqt by t89 1

lemma t119: CNpCCqCrsCCqrCqs
  1. CNpCtCpCCtuv by t88
  2. CNpCCqCrsCCqrCqs by t97 1

lemma t120: CCpNCCNqqCrqCps
  1. CtCCCutvv by t46
  2. CCpNCCNqqCrqCps by t118 1

lemma t121: CCNpqCCrCstCCrsCrt
  1. CCNpqCCuvCCvwCCqpp by t43
  2. CCNpqCCrCstCCrsCrt by t97 1

lemma t122: CCCpqNCCNrrCsrCCNqqt
  1. CCCNqqNCCNrrCsrCCNqqt by t120
  2. CCCpqNCCNrrCsrCCNqqt by t75 1

lemma t123: CpCqCCrsCCsCtCruCtCru
  1. CqCCrsCCsCtCruCtCru by t94
  2. CpCqCCrsCCsCtCruCtCru by t18 1

lemma t124: CCCCCCCpNqrrqqss
  1. CCCCCCCpNqrrqqsCCCCCpNqrrqq by t112
  2. CCCCCCCpNqrrqqss by t96 1

lemma t125: CCCNpqrCCCCCsNtuutt
  1. CCCCNCpvwrrCCCCCsNtuutt by t109
  2. CCCNpqrCCCCCsNtuutt by t87 1

lemma t126: CpCCCCCqNrssrr
  1. CCCCCCqNrssrrCpCCCCCqNrssrr by t66
  2. CpCCCCCqNrssrr by t124 1

lemma t127: CpCCqCrsCCqrCqs
  1. CCpCCtCuvCCtuCtvCpCCqCrsCCqrCqs by t97
  2. CpCCqCrsCCqrCqs by t70 1

lemma t128: NNCCpNpCpCCqCrsCCqrCqs
  1. CCpNpCpCCqCrsCCqrCqs by t116
  2. NNCCpNpCpCCqCrsCCqrCqs by t40 1

lemma t129: CCCNCCpCqrCCpqCprstt
  1. CCCNCCpCqrCCpqCprstCCpCqrCCpqCpr by t103
  2. CCCNCCpCqrCCpqCprstt by t114 1

lemma t130: CNCNpCpqCCrCstCCrsCrt
  1. CNpCpq by t36
  2. CNCNpCpqCCrCstCCrsCrt by t104 1

lemma t131: NNCCCCpCqrCCpqCprsCts
  1. CtCCpCqrCCpqCpr by t127
  2. NNCCCCpCqrCCpqCprsCts by t57 1

lemma t132: CCCCCCCpNqrrqqCNstCNst
  1. CCCNstCCCCCpNqrrqqCCCCCpNqrrqq by t125
  2. CCCCCCCpNqrrqqCNstCNst by t27 1

lemma t133: CCNNCCNppCqpNCCNppCqpr
  1. CCCCCCsNNCCNppCqpttNCCNppCqpNCCNppCqpCCNNCCNppCqpNCCNppCqpr by t122
  2. CCNNCCNppCqpNCCNppCqpr by t124 1

lemma t134: NNCpCCCCNqrsqCCCNqrss
  1. CpCCCCNqrsqCCCNqrss by t108
  2. NNCpCCCCNqrsqCCCNqrss by t40 1

lemma t135: CCpCqrCCrCpCqsCpCqs
  1. CCqrCCrCpCqsCpCqs by t105
  2. CCpCqrCCrCpCqsCpCqs by t34 1

lemma t136: CCCpCCCqrqCCqrrpp
  1. CCpsCpCCCqrqCCqrr by t107
  2. CCCpCCCqrqCCqrrpp by t26 1

lemma t137: CCpqCCCrsrr
  1. CCNCCtCuvCCtuCtvpCCpqCCCrsrr by t61
  2. CCpqCCCrsrr by t129 1

lemma t138: CNCCCCCpNqrrqqs
  1. CCCCCCCpNqrrqqss by t124
  2. CNCCCCCpNqrrqqs by t37 1

lemma t139: CCCNCCCCCpNqrrqqstt
  1. CCCNCCCCCpNqrrqqstCCCCCpNqrrqq by t125
  2. CCCNCCCCCpNqrrqqstt by t114 1

lemma t140: CCpCNCpqrCCCNCpqrqq
  1. CCCCNCpqrqCpqCCCNCpqrqq by t114
  2. CCpCNCpqrCCCNCpqrqq by t4 1

lemma t141: NNCCpNCCNqqCrqCps
  1. CCpNCCNqqCrqCps by t120
  2. NNCCpNCCNqqCrqCps by t40 1

lemma t142: CCpCqrCCCstsCCstt
  1. CCpCqrCCrCpCquCpCqu by t135
  2. CCpCqrCCCstsCCstt by t107 1

lemma t143: CNpCqCCrsCCsCtCruCtCru
  1. CCpvCqCCrsCCsCtCruCtCru by t123
  2. CNpCqCCrsCCsCtCruCtCru by t37 1

lemma t144: CNCpCCCqrqCCqrrp
  1. CCCpCCCqrqCCqrrpp by t136
  2. CNCpCCCqrqCCqrrp by t37 1

lemma t145: CNCCpCqrCCpqCprs
  1. CCNCCpCqrCCpqCprNCCNttCutCNCCpCqrCCpqCprs by t120
  2. CNCCpCqrCCpqCprs by t129 1

lemma t146: CCpCqCCCrqpsCqCCCrqps
  1. CqCCCrqpp by t46
  2. CCpCqCCCrqpsCqCCCrqps by t135 1

lemma t147: CCpCqCrsCpCCCtutCCtuu
  1. CCqCrsCCCtutCCtuu by t142
  2. CCpCqCrsCpCCCtutCCtuu by t22 1

lemma t148: CNpCCCqrqCCqrr
  1. CNpCCstCpCCCutvw by t76
  2. CNpCCCqrqCCqrr by t147 1

lemma t149: CNCNpCCCqrqCCqrrs
  1. CNpCCCqrqCCqrr by t148
  2. CNCNpCCCqrqCCqrrs by t3 1

lemma t150: CpCCqCNpCrsCNpCrs
  1. CCNpCrqCCqCNpCrsCNpCrs by t135
  2. CpCCqCNpCrsCNpCrs by t9 1

lemma t151: CpCCCNCCqCrsCCqrCqstuu
  1. CCCNCCqCrsCCqrCqstuu by t129
  2. CpCCCNCCqCrsCCqrCqstuu by t66 1

lemma t152: CCpCqCNqrCqCNqr
  1. CqCNqp by t3
  2. CCpCqCNqrCqCNqr by t135 1

lemma t153: CCCpCqrCstCCCuvuCCuvv
  1. CCCpCqrCstCCqCprCst by t23
  2. CCCpCqrCstCCCuvuCCuvv by t147 1

lemma t154: CpCCCNqrsCCCCCtNuvvuu
  1. CCCNqrsCCCCCtNuvvuu by t125
  2. CpCCCNqrsCCCCCtNuvvuu by t18 1

lemma t155: CNCCNppCqpCCCrsrCCrss
  1. CNCCNppCqpCtCuv by t65
  2. CNCCNppCqpCCCrsrCCrss by t147 1

lemma t156: CCCCCpqpprCCCCCsNtuutt
  1. CCvwCCCpqpp by t137
  2. CCCCCpqpprCCCCCsNtuutt by t81 1

lemma t157: CCpCqCNqrCCCstsCCstt
  1. CCpCqCNqrCqCNqr by t152
  2. CCpCqCNqrCCCstsCCstt by t147 1

lemma t158: CCpNCCCCCqNrssrrCtCpu
  1. CNCCCCCqNrssrrCtCpu by t138
  2. CCpNCCCCCqNrssrrCtCpu by t34 1

lemma t159: CCNpqCCpCrCCqpsCrCCqps
  1. CCrCCqppCCpCrCCqpsCrCCqps by t135
  2. CCNpqCCpCrCCqpsCrCCqps by t14 1

lemma t160: NNCpCCqCNpCrsCNpCrs
  1. CpCCqCNpCrsCNpCrs by t150
  2. NNCpCCqCNpCrsCNpCrs by t40 1

lemma t161: NNCNCpCCCqrqCCqrrp
  1. CNCpCCCqrqCCqrrp by t144
  2. NNCNCpCCCqrqCCqrrp by t40 1

lemma t162: CCCpqNrCCCpqpCCpqq
  1. CNrCCCpqpCCpqq by t148
  2. CCCpqNrCCCpqpCCpqq by t34 1

lemma t163: CCpCCqCrstCCCuvuCCuvv
  1. CCCqCrsCptCCCuvuCCuvv by t153
  2. CCpCCqCrstCCCuvuCCuvv by t23 1

lemma t164: CCpCqCNprCpCNpr
  1. CCqCpCNprCpCNpr by t152
  2. CCpCqCNprCpCNpr by t23 1

lemma t165: CCCCCpqpCCpqqrCCCstss
  1. CNuCCCpqpCCpqq by t148
  2. CCCCCpqpCCpqqrCCCstss by t61 1

lemma t166: CCCCCpqpCCpqqCrsCrs
  1. CCCCCpqpCCpqqCrsCCCpqpCCpqq by t153
  2. CCCCCpqpCCpqqCrsCrs by t96 1

lemma t167: CpCNCCCCCqNrssrrt
  1. CNCCCCCqNrssrrNCCCCCuNvwwvv by t138
  2. CpCNCCCCCqNrssrrt by t158 1

lemma t168: CpCCqCrCNqsCqCNqs
  1. CCqCrCNqsCqCNqs by t164
  2. CpCCqCrCNqsCqCNqs by t18 1

lemma t169: CNCCCpqpCCpqqCrs
  1. CCCCCpqpCCpqqCrsCrs by t166
  2. CNCCCpqpCCpqqCrs by t37 1

lemma t170: CNpCCCqrqCpCCrst
  1. CCCCqrqCCqrrCNpCCCqrqCpCCrst by t60
  2. CNpCCCqrqCpCCrst by t166 1

lemma t171: CpCCqCrsCCCtutCCtuu
  1. CCqCrsCCCtutCCtuu by t142
  2. CpCCqCrsCCCtutCCtuu by t18 1

lemma t172: CpCNCqCCCrsrCCrssq
  1. CNCqCCCrsrCCrssq by t144
  2. CpCNCqCCCrsrCCrssq by t18 1

lemma t173: CCpCCqrqCCCCqrrsCps
  1. CCCCqrqCCqrrCCpCCqrqCCCCqrrsCps by t8
  2. CCpCCqrqCCCCqrrsCps by t166 1

lemma t174: CNNNCNCpCCCqrqCCqrrps
  1. NNCNCpCCCqrqCCqrrp by t161
  2. CNNNCNCpCCCqrqCCqrrps by t3 1

lemma t175: CpNNCNCqCCCrsrCCrssq
  1. NNCNCqCCCrsrCCrssq by t161
  2. CpNNCNCqCCCrsrCCrssq by t66 1

lemma t176: CCpqCNCpqq
  1. CCpqCCNCpqpCNCpqq by t22
  2. CCpqCNCpqq by t164 1

lemma t177: CCCNpqrCCsCtCNsuCsCNsu
  1. CCCCNCpvwrrCCsCtCNsuCsCNsu by t168
  2. CCCNpqrCCsCtCNsuCsCNsu by t87 1

lemma t178: CCCNCNpCCCqrqCCqrrstt
  1. CNCNpCCCqrqCCqrrCNts by t149
  2. CCCNCNpCCCqrqCCqrrstt by t45 1

lemma t179: CCpqCCCrsrCCrss
  1. CCpqCCtCpqCCCrsrCCrss by t171
  2. CCpqCCCrsrCCrss by t100 1

lemma t180: CNCpqCNNCpqr
  1. CNpCNCpqCNNCpqr by t59
  2. CNCpqCNNCpqr by t152 1

lemma t181: CCpCCqrqCCstCpCCqrr
  1. CCstCCCqrqCCqrr by t179
  2. CCpCCqrqCCstCpCCqrr by t5 1

lemma t182: CNCCpCqrCCpqCprCCpqCpr
  1. CCCpCqrCCpqCprCNCCpCqrCCpqCprCCpqCpr by t176
  2. CNCCpCqrCCpqCprCCpqCpr by t90 1

lemma t183: CCCCCpqpCCpqqrCCNCstur
  1. CCvCCuCstCstCCCpqpCCpqq by t163
  2. CCCCCpqpCCpqqrCCNCstur by t44 1

lemma t184: CCCpqrCCsCtCNsuCsCNsu
  1. CCCNqqrCCsCtCNsuCsCNsu by t177
  2. CCCpqrCCsCtCNsuCsCNsu by t75 1

lemma t185: CCCCNCpqrCCsttuCCNtsu
  1. CCCCCvwvCCvwwCCsttCCNCpqrCCstt by t183
  2. CCCCNCpqrCCsttuCCNtsu by t44 1

lemma t186: CpCCqCCrsrCCtuCqCCrss
  1. CCqCCrsrCCtuCqCCrss by t181
  2. CpCCqCCrsrCCtuCqCCrss by t66 1

lemma t187: CNCCCpqrCNprCNpr
  1. CCCpqrCNpr by t37
  2. CNCCCpqrCNprCNpr by t176 1

lemma t188: CCNpqCCCCqpprr
  1. CCCCCCqpprCCqppCCCCqpprrCCNpqCCCCqpprr by t14
  2. CCNpqCCCCqpprr by t166 1

lemma t189: CCpqCNrCCCrCCstuvv
  1. CNrCCCrCCstuvCrCCstu by t95
  2. CCpqCNrCCCrCCstuvv by t181 1

lemma t190: CCNpqCNCrCCqppCCqpp
  1. CCrCCqppCNCrCCqppCCqpp by t176
  2. CCNpqCNCrCCqppCCqpp by t14 1

lemma t191: CCCNCpqqpp
  1. CCpqCNCpqq by t176
  2. CCCNCpqqpp by t26 1

lemma t192: CNCNCCCpqpCCpqqCrsCrs
  1. CNCCCpqpCCpqqCrs by t169
  2. CNCNCCCpqpCCpqqCrsCrs by t176 1

lemma t193: CCCCNpqqrCCCsCCqppNpr
  1. CCCsCCqppNpCCNpqNp by t14
  2. CCCCNpqqrCCCsCCqppNpr by t173 1

lemma t194: CNCCCNCCCCCpNqrrqqsttt
  1. CCCNCCCCCpNqrrqqstt by t139
  2. CNCCCNCCCCCpNqrrqqsttt by t176 1

lemma t195: CCCCNpqrsCCCCCCqppttrs
  1. CCNpqCCCCqpptt by t188
  2. CCCCNpqrsCCCCCCqppttrs by t6 1

lemma t196: CNpCCCpCCqrstt
  1. CuCCvCwxCCCzazCCzaa by t171
  2. CNpCCCpCCqrstt by t189 1

lemma t197: CCNpqCCCrsrCCrss
  1. CCtCCqppCCCrsrCCrss by t179
  2. CCNpqCCCrsrCCrss by t14 1

lemma t198: CCNpqCNrCCCrCCstuvv
  1. CCCNCwxzCCqppCNrCCCrCCstuvv by t189
  2. CCNpqCNrCCCrCCstuvv by t185 1

lemma t199: CNNCpqCpq
  1. CNCpqCNNCpqCpq by t180
  2. CNNCpqCpq by t91 1

lemma t200: CCCNpqCCrsrCCNpqCCrss
  1. CCNpqCCCrsrCCrss by t197
  2. CCCNpqCCrsrCCNpqCCrss by t35 1

lemma t201: CCpqCCqrCCCNNCNsttss
  1. CNNCNstCNst by t199
  2. CCpqCCqrCCCNNCNsttss by t55 1

lemma t202: CCpqCCCprsCCCNNCNtuutt
  1. CCCqrCprCCCprsCCCNNCNtuutt by t201
  2. CCpqCCCprsCCCNNCNtuutt by t4 1

lemma t203: CCCCpqqrCCNCCpqpCCpqpr
  1. CCNCCpqpCCpqpCCpqp by t2
  2. CCCCpqqrCCNCCpqpCCpqpr by t173 1

lemma t204: CCCCpCqrstCCCNNCNuvvuu
  1. CCCpCqrCCpqCprCCCCpCqrstCCCNNCNuvvuu by t202
  2. CCCCpCqrstCCCNNCNuvvuu by t90 1

lemma t205: CCpCpCCqrqCCstCpCCqrr
  1. CCpCCqrqCCstCpCCqrr by t181
  2. CCpCpCCqrqCCstCpCCqrr by t34 1

lemma t206: CCCNNCNpqqpp
  1. CCCNrCstuCCvCwCNvxCvCNvx by t177
  2. CCCNNCNpqqpp by t204 1

lemma t207: CCNpqCCCNNCNrssrr
  1. CCCCtCuvwCCqppCCCNNCNrssrr by t204
  2. CCNpqCCCNNCNrssrr by t14 1

lemma t208: CCNpqCCCNpqrr
  1. CCNpqCCCCNpqrCNpqCCCNpqrr by t197
  2. CCNpqCCCNpqrr by t100 1

lemma t209: CCCpCNpqrCCCNNCNsttss
  1. CCpCuCNpqCpCNpq by t164
  2. CCCpCNpqrCCCNNCNsttss by t201 1

lemma t210: CCNpqCCCrCCsttNtCCqpp
  1. CCCCNtssCCqppCCCrCCsttNtCCqpp by t193
  2. CCNpqCCCrCCsttNtCCqpp by t14 1

lemma t211: CCpNqCNCCCqrsCNqsCps
  1. CNCCCqrsCNqsCNqs by t187
  2. CCpNqCNCCCqrsCNqsCps by t5 1

lemma t212: CCCNpqrCCCNNCNsttss
  1. CNpCuCpCCCCCvwxzac by t106
  2. CCCNpqrCCCNNCNsttss by t202 1

lemma t213: CCNCCpqpCCpqpCNCCpqqr
  1. CCCpqqCNCCpqqr by t3
  2. CCNCCpqpCCpqpCNCCpqqr by t203 1

lemma t214: CCCCNpqrsCCCCCNpqttss
  1. CCNpqCCCNpqtt by t208
  2. CCCCNpqrsCCCCCNpqttss by t31 1

lemma t215: CCCpCCqrrNrCCCsNttt
  1. CNtCsNt by t18
  2. CCCpCCqrrNrCCCsNttt by t210 1

lemma t216: CCpqCCCNNCNrssrr
  1. CCpqCCCptCpqCCCNNCNrssrr by t202
  2. CCpqCCCNNCNrssrr by t100 1

lemma t217: CCpNqCCCNNCNrssrr
  1. CCCNqtCCuCNqtCNqtCCCNNCNrssrr by t212
  2. CCpNqCCCNNCNrssrr by t99 1

lemma t218: CCCNCpqqpCCCrsrCCrss
  1. CCCNCpqqpp by t191
  2. CCCNCpqqpCCCrsrCCrss by t107 1

lemma t219: CCCpCCqrrNrCCCCNsttss
  1. CNsCCNstt by t20
  2. CCCpCCqrrNrCCCCNsttss by t210 1

lemma t220: CCppCCCNNCNqrrqq
  1. CCppCCppCCCNNCNqrrqq by t201
  2. CCppCCCNNCNqrrqq by t30 1

lemma t221: CCCpqrCCsCCpqrCCpqr
  1. CNNCpqCpq by t199
  2. CCCpqrCCsCCpqrCCpqr by t79 1

lemma t222: CCNppCCppp
  1. CCNppCCppp by t15
  2. CCNppCCppp by t200 1

lemma t223: CCpCNqrCCCNqrCpsCps
  1. CCNqrCCCNqrCpsCps by t208
  2. CCpCNqrCCCNqrCpsCps by t34 1

lemma t224: CCCCCCpqqrrpCCNqpp
  1. CCCNqppCCNqpp by t49
  2. CCCCCCpqqrrpCCNqpp by t195 1

lemma t225: CNCNNCNpqqp
  1. CCCNNCNpqqpp by t206
  2. CNCNNCNpqqp by t37 1

lemma t226: CCNpCNpqCCCNpqqq
  1. CCNpCNpqCCCNpqqCNpq by t1
  2. CCNpCNpqCCCNpqqq by t200 1

lemma t227: CCNpCCCNpqrqCCCNpqrr
  1. CCNpCCCNpqrqCCCNpqrCNpq by t21
  2. CCNpCCCNpqrqCCCNpqrr by t200 1

lemma t228: CNCCCCpqqrrCCNqpp
  1. CCCCCCpqqrrpCCNqpp by t224
  2. CNCCCCpqqrrCCNqpp by t37 1

lemma t229: CpCCCNqrsCCCNNCNtuutt
  1. CCCNqrsCCCNNCNtuutt by t212
  2. CpCCCNqrsCCCNNCNtuutt by t66 1

lemma t230: CCCNCCCNNCNpqqpprss
  1. CCCNCCCNNCNpqqpprsCCCNNCNpqqpp by t212
  2. CCCNCCCNNCNpqqpprss by t114 1

lemma t231: CNpCCCCqCrstuCpCCvwx
  1. CCCCqCrstuCCCNNCNvzzvv by t204
  2. CNpCCCCqCrstuCpCCvwx by t60 1

lemma t232: CNpCCNqrCpCCstu
  1. CCNqrCCCNNCNsvvss by t207
  2. CNpCCNqrCpCCstu by t60 1

lemma t233: CCCpqrCCCNNCNsttss
  1. CpCCCNuvwCCCNNCNxzzxx by t229
  2. CCCpqrCCCNNCNsttss by t202 1

lemma t234: CNpCCCqCCrssNsCpCCtuv
  1. CCCqCCrssNsCCCwNttt by t215
  2. CNpCCCqCCrssNsCpCCtuv by t60 1

lemma t235: CCNpCqrCCCNprCqsCqs
  1. CCqCNprCCCNprCqsCqs by t223
  2. CCNpCqrCCCNprCqsCqs by t23 1

lemma t236: CCCNNCNpqqpCCCrstp
  1. CCCrstCCCNNCNpqqpp by t233
  2. CCCNNCNpqqpCCCrstp by t21 1

lemma t237: CpCCCNNCNqrrqq
  1. CCppCCCNNCNqrrqq by t220
  2. CpCCCNNCNqrrqq by t19 1

lemma t238: CCCNpCCqCCrqsCqstt
  1. CNpCCqCCrqsCqs by t98
  2. CCCNpCCqCCrqsCqstt by t208 1

lemma t239: CCCCCNNCNpqqpprr
  1. CCrNsCCCNNCNpqqpp by t217
  2. CCCCCNNCNpqqpprr by t26 1

lemma t240: CCNpqCNCCCCqpprrq
  1. CNCCCCqpprrCCNpqq by t228
  2. CCNpqCNCCCCqpprrq by t21 1

lemma t241: CCNpCqrCCCstsCCstt
  1. CCNpCqrCNCCCCCqrppuuCqr by t240
  2. CCNpCqrCCCstsCCstt by t147 1

lemma t242: CCCNpNpNpNp
  1. CNpCCCNpNpNpNp by t17
  2. CCCNpNpNpNp by t227 1

lemma t243: CNCCNpqrCCCCCNpqsstt
  1. CCCCNpqrtCCCCCNpqsstt by t214
  2. CNCCNpqrCCCCCNpqsstt by t37 1

lemma t244: CCCNpqCprCpr
  1. CpCNpq by t3
  2. CCCNpqCprCpr by t223 1

lemma t245: CNpCCCNqrsCCCNNCNtuutt
  1. CCpvCCCNqrsCCCNNCNtuutt by t229
  2. CNpCCCNqrsCCCNNCNtuutt by t37 1

lemma t246: CCCCpppNpNp
  1. CCNppCCppp by t222
  2. CCCCpppNpNp by t26 1

lemma t247: CCNpqCCCCCrNsttss
  1. CCCNpNpNpNp by t242
  2. CCNpqCCCCCrNsttss by t81 1

lemma t248: CCpCNqrCNsCpCsCCtuv
  1. CNsCCNqrCsCCtuv by t232
  2. CCpCNqrCNsCpCsCCtuv by t5 1

lemma t249: CNpCpCCqrs
  1. CNpCCNtNpCpCCqrs by t232
  2. CNpCpCCqrs by t100 1

lemma t250: CCNpqCCNrCCqppCCqpp
  1. CCCCCCCCqpprrssCCqppCCNrCCqppCCqpp by t224
  2. CCNpqCCNrCCqppCCqpp by t14 1
