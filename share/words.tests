import ./samples { stretch_of }

expect dates(stretch_of("2027-12-25", "2027-12-25")) == "25 Dec 2027"
expect dates(stretch_of("2027-03-01", "2027-03-31")) == "1 to 31 Mar 2027"
expect dates(stretch_of("2027-03-01", "2027-04-01")) == "1 Mar to 1 Apr 2027"
expect dates(stretch_of("2027-03-05", "2028-03-04")) == "5 Mar 2027 to 4 Mar 2028"
