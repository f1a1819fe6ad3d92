From 1799283300s to 1799283360s
1 USD = 150.27 JPY
  direct USD/JPY: 100.00% covered
    without Chidori on USD/JPY: stale 5s, stray 5s
1 EUR = 162.94 JPY through USD
  direct EUR/JPY: 31.66% covered
    without Aoba on EUR/JPY: stale 40s, stray 0s
    without Botan on EUR/JPY: stale 41s, stray 0s
    without Chidori on EUR/JPY: stale 60s, stray 0s
  cross EUR/USD USD/JPY: 100.00% covered
    without Chidori on USD/JPY: stale 5s, stray 5s
1 THB = 4.3524 JPY through USD
  cross USD/THB USD/JPY: 100.00% covered
    without Chidori on USD/JPY: stale 5s, stray 5s
100 KRW has no rate: too little coverage
  direct JPY/KRW: 0.00% covered
    without Aoba on JPY/KRW: stale 30s, stray 0s
    without Botan on JPY/KRW: stale 60s, stray 0s
    without Chidori on JPY/KRW: stale 60s, stray 0s
