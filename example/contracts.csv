name,trigger,exit,watch_months,delay_months,sum_insured,loading
season's end,70,40,12,1,1400,20
first month,70,40,1,0,1400,20
early,70,40,3,0,1400,20
early but slow,70,40,3,3,1400,20
worst only,55,35,3,0,1400,20
generous,80,50,3,0,1400,20
cash every season,1000,999,1,0,150,5
