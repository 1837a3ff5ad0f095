season,month,pasture,fodder_cost,sale_price
2002 long,Mar,104,110,4400
2002 long,Apr,106,110,4400
2002 long,May,115,110,4400
2002 long,Jun,109,110,4400
2002 long,Jul,114,110,4400
2002 long,Aug,111,110,4400
2002 long,Sep,120,110,4400
2002 short,Oct,100,110,4400
2002 short,Nov,100,110,4400
2002 short,Dec,95,115,4250
2002 short,Jan,98,110,4350
2002 short,Feb,96,115,4250
2003 long,Mar,129,110,4400
2003 long,Apr,129,110,4400
2003 long,May,124,110,4400
2003 long,Jun,128,110,4400
2003 long,Jul,120,110,4400
2003 long,Aug,121,110,4400
2003 long,Sep,116,110,4400
2003 short,Oct,125,110,4400
2003 short,Nov,122,110,4400
2003 short,Dec,130,110,4400
2003 short,Jan,124,110,4400
2003 short,Feb,128,110,4400
2004 long,Mar,92,120,4150
2004 long,Apr,83,130,3800
2004 long,May,79,135,3700
2004 long,Jun,78,135,3650
2004 long,Jul,77,135,3600
2004 long,Aug,70,145,3400
2004 long,Sep,74,140,3500
2004 short,Oct,92,120,4150
2004 short,Nov,94,115,4200
2004 short,Dec,94,115,4200
2004 short,Jan,94,115,4200
2004 short,Feb,97,115,4300
2005 long,Mar,135,110,4400
2005 long,Apr,133,110,4400
2005 long,May,132,110,4400
2005 long,Jun,133,110,4400
2005 long,Jul,130,110,4400
2005 long,Aug,132,110,4400
2005 long,Sep,136,110,4400
2005 short,Oct,65,150,3200
2005 short,Nov,55,160,2850
2005 short,Dec,49,165,2650
2005 short,Jan,38,180,2300
2005 short,Feb,27,190,1900
2006 long,Mar,69,145,3350
2006 long,Apr,76,135,3600
2006 long,May,75,140,3550
2006 long,Jun,71,140,3400
2006 long,Jul,74,140,3500
2006 long,Aug,72,140,3450
2006 long,Sep,77,135,3600
2006 short,Oct,115,110,4400
2006 short,Nov,112,110,4400
2006 short,Dec,113,110,4400
2006 short,Jan,113,110,4400
2006 short,Feb,115,110,4400
2007 long,Mar,132,110,4400
2007 long,Apr,133,110,4400
2007 long,May,134,110,4400
2007 long,Jun,126,110,4400
2007 long,Jul,123,110,4400
2007 long,Aug,125,110,4400
2007 long,Sep,126,110,4400
2007 short,Oct,110,110,4400
2007 short,Nov,117,110,4400
2007 short,Dec,115,110,4400
2007 short,Jan,111,110,4400
2007 short,Feb,110,110,4400
2008 long,Mar,87,125,3950
2008 long,Apr,77,135,3600
2008 long,May,77,135,3600
2008 long,Jun,75,140,3550
2008 long,Jul,70,145,3400
2008 long,Aug,68,145,3300
2008 long,Sep,68,145,3300
2008 short,Oct,84,130,3850
2008 short,Nov,79,135,3700
2008 short,Dec,67,145,3300
2008 short,Jan,62,150,3100
2008 short,Feb,61,155,3050
2009 long,Mar,58,155,2950
2009 long,Apr,55,160,2850
2009 long,May,46,170,2550
2009 long,Jun,39,175,2350
2009 long,Jul,38,180,2300
2009 long,Aug,35,180,2200
2009 long,Sep,26,190,1900
2009 short,Oct,120,110,4400
2009 short,Nov,119,110,4400
2009 short,Dec,119,110,4400
2009 short,Jan,120,110,4400
2009 short,Feb,120,110,4400
2010 long,Mar,108,110,4400
2010 long,Apr,102,110,4400
2010 long,May,103,110,4400
2010 long,Jun,102,110,4400
2010 long,Jul,96,115,4250
2010 long,Aug,97,115,4300
2010 long,Sep,100,110,4400
2010 short,Oct,68,145,3300
2010 short,Nov,58,155,2950
2010 short,Dec,51,165,2750
2010 short,Jan,41,175,2400
2010 short,Feb,40,175,2350
2011 long,Mar,44,170,2500
2011 long,Apr,47,170,2600
2011 long,May,44,170,2500
2011 long,Jun,38,180,2300
2011 long,Jul,34,185,2150
2011 long,Aug,30,185,2000
2011 long,Sep,26,190,1900
2011 short,Oct,101,110,4400
2011 short,Nov,103,110,4400
2011 short,Dec,101,110,4400
2011 short,Jan,102,110,4400
2011 short,Feb,105,110,4400
2012 long,Mar,93,120,4150
2012 long,Apr,95,115,4250
2012 long,May,95,115,4250
2012 long,Jun,98,110,4350
2012 long,Jul,106,110,4400
2012 long,Aug,100,110,4400
2012 long,Sep,105,110,4400
2012 short,Oct,122,110,4400
2012 short,Nov,126,110,4400
2012 short,Dec,122,110,4400
2012 short,Jan,124,110,4400
2012 short,Feb,126,110,4400
2013 long,Mar,130,110,4400
2013 long,Apr,131,110,4400
2013 long,May,137,110,4400
2013 long,Jun,138,110,4400
2013 long,Jul,139,110,4400
2013 long,Aug,139,110,4400
2013 long,Sep,137,110,4400
2013 short,Oct,71,140,3400
2013 short,Nov,78,135,3650
2013 short,Dec,82,130,3800
2013 short,Jan,91,120,4100
2013 short,Feb,96,115,4250
2014 long,Mar,101,110,4400
2014 long,Apr,88,125,4000
2014 long,May,87,125,3950
2014 long,Jun,71,140,3400
2014 long,Jul,66,145,3250
2014 long,Aug,64,150,3200
2014 long,Sep,53,160,2800
2014 short,Oct,93,120,4150
2014 short,Nov,94,115,4200
2014 short,Dec,101,110,4400
2014 short,Jan,109,110,4400
2014 short,Feb,110,110,4400
2015 long,Mar,109,110,4400
2015 long,Apr,108,110,4400
2015 long,May,108,110,4400
2015 long,Jun,104,110,4400
2015 long,Jul,101,110,4400
2015 long,Aug,101,110,4400
2015 long,Sep,100,110,4400
2015 short,Oct,120,110,4400
2015 short,Nov,119,110,4400
2015 short,Dec,117,110,4400
2015 short,Jan,111,110,4400
2015 short,Feb,111,110,4400
2016 long,Mar,115,110,4400
2016 long,Apr,116,110,4400
2016 long,May,117,110,4400
2016 long,Jun,113,110,4400
2016 long,Jul,112,110,4400
2016 long,Aug,107,110,4400
2016 long,Sep,108,110,4400
2016 short,Oct,63,150,3150
2016 short,Nov,58,155,2950
2016 short,Dec,55,160,2850
2016 short,Jan,44,170,2500
2016 short,Feb,39,175,2350
2017 long,Mar,69,145,3350
2017 long,Apr,71,140,3400
2017 long,May,62,150,3100
2017 long,Jun,67,145,3300
2017 long,Jul,63,150,3150
2017 long,Aug,57,155,2950
2017 long,Sep,55,160,2850
2017 short,Oct,112,110,4400
2017 short,Nov,118,110,4400
2017 short,Dec,119,110,4400
2017 short,Jan,118,110,4400
2017 short,Feb,125,110,4400
2018 long,Mar,123,110,4400
2018 long,Apr,121,110,4400
2018 long,May,120,110,4400
2018 long,Jun,116,110,4400
2018 long,Jul,116,110,4400
2018 long,Aug,120,110,4400
2018 long,Sep,113,110,4400
2018 short,Oct,136,110,4400
2018 short,Nov,141,110,4400
2018 short,Dec,140,110,4400
2018 short,Jan,133,110,4400
2018 short,Feb,130,110,4400
2019 long,Mar,58,155,2950
2019 long,Apr,64,150,3200
2019 long,May,76,135,3600
2019 long,Jun,75,140,3550
2019 long,Jul,84,130,3850
2019 long,Aug,86,125,3900
2019 long,Sep,91,120,4100
2019 short,Oct,93,120,4150
2019 short,Nov,96,115,4250
2019 short,Dec,91,120,4100
2019 short,Jan,93,120,4150
2019 short,Feb,91,120,4100
2020 long,Mar,127,110,4400
2020 long,Apr,131,110,4400
2020 long,May,131,110,4400
2020 long,Jun,130,110,4400
2020 long,Jul,127,110,4400
2020 long,Aug,128,110,4400
2020 long,Sep,120,110,4400
2020 short,Oct,94,115,4200
2020 short,Nov,84,130,3850
2020 short,Dec,85,125,3900
2020 short,Jan,80,130,3700
2020 short,Feb,68,145,3300
2021 long,Mar,89,120,4050
2021 long,Apr,80,130,3700
2021 long,May,73,140,3500
2021 long,Jun,71,140,3400
2021 long,Jul,67,145,3300
2021 long,Aug,62,150,3100
2021 long,Sep,63,150,3150
2021 short,Oct,55,160,2850
2021 short,Nov,56,160,2900
2021 short,Dec,42,175,2450
2021 short,Jan,41,175,2400
2021 short,Feb,38,180,2300
2022 long,Mar,58,155,2950
2022 long,Apr,54,160,2850
2022 long,May,49,165,2650
2022 long,Jun,39,175,2350
2022 long,Jul,42,175,2450
2022 long,Aug,30,185,2000
2022 long,Sep,29,190,2000
2022 short,Oct,69,145,3350
2022 short,Nov,66,145,3250
2022 short,Dec,59,155,3000
2022 short,Jan,57,155,2950
2022 short,Feb,60,155,3050
2023 long,Mar,115,110,4400
2023 long,Apr,113,110,4400
2023 long,May,117,110,4400
2023 long,Jun,117,110,4400
2023 long,Jul,112,110,4400
2023 long,Aug,114,110,4400
2023 long,Sep,117,110,4400
2023 short,Oct,130,110,4400
2023 short,Nov,135,110,4400
2023 short,Dec,132,110,4400
2023 short,Jan,136,110,4400
2023 short,Feb,131,110,4400
2024 long,Mar,113,110,4400
2024 long,Apr,120,110,4400
2024 long,May,122,110,4400
2024 long,Jun,121,110,4400
2024 long,Jul,119,110,4400
2024 long,Aug,123,110,4400
2024 long,Sep,127,110,4400
2024 short,Oct,91,120,4100
2024 short,Nov,93,120,4150
2024 short,Dec,97,115,4300
2024 short,Jan,94,115,4200
2024 short,Feb,97,115,4300
2025 long,Mar,103,110,4400
2025 long,Apr,107,110,4400
2025 long,May,107,110,4400
2025 long,Jun,100,110,4400
2025 long,Jul,100,110,4400
2025 long,Aug,98,110,4350
2025 long,Sep,101,110,4400
2025 short,Oct,130,110,4400
2025 short,Nov,127,110,4400
2025 short,Dec,128,110,4400
2025 short,Jan,127,110,4400
2025 short,Feb,123,110,4400
