// One abbreviation on each line. # stands for any number.
Mr.
Mrs.
Ms.
Dr.
Prof.
approx.
e.g.
i.e.
vs.
No. #
Fig. #
