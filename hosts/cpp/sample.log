1799283299040 1799283299000 Aoba USD/JPY 150.19 150.21
1799283299090 1799283299000 Botan USD/JPY 150.20 150.22
1799283300040 1799283300000 Chidori USD/JPY 150.21 150.23
1799283300100 1799283300000 Aoba EUR/USD 1.0840 1.0842
1799283300101 1799283300000 Botan EUR/USD 1.0841 1.0843
1799283300102 1799283300000 Chidori EUR/USD 1.0842 1.0844
1799283300200 1799283300000 Aoba USD/THB 34.50 34.53
1799283300201 1799283300000 Botan USD/THB 34.51 34.54
1799283300202 1799283300000 Chidori USD/THB 34.52 34.55
1799283310040 1799283310000 Aoba JPY/KRW 9.120 9.126
1799283310070 1799315710000 Botan JPY/KRW 9.121 9.127
1799283320040 1799283320000 Aoba USD/JPY 150.29 150.31
1799283320040 1799283320000 Chidori USD/JPY 15.031 15.033
1799283320090 1799283320000 Botan USD/JPY 150.30 150.32
1799283325040 1799283325000 Chidori USD/JPY 150.31 150.33
1799283330100 1799283330000 Aoba EUR/USD 1.0843 1.0845
1799283330101 1799283330000 Botan EUR/USD 1.0844 1.0846
1799283330102 1799283330000 Chidori EUR/USD 1.0845 1.0847
1799283330200 1799283330000 Aoba USD/THB 34.50 34.53
1799283330201 1799283330000 Botan USD/THB 34.51 34.54
1799283330202 1799283330000 Chidori USD/THB 34.52 34.55
1799283340040 1799283340000 Aoba EUR/JPY 163.01 163.05
1799283341040 1799283341000 Botan EUR/JPY 163.02 163.06
1799283345040 1799283345000 Aoba USD/JPY 150.25 150.27
1799283345090 1799283345000 Botan USD/JPY 150.26 150.28
