// One abbreviation on each line. # stands for any number.
Dr.
Prof.
ca.
bzw.
ggf.
vgl.
z. B.
d. h.
Nr. #
Abb. #
#. Januar
#. Februar
#. März
#. April
#. Mai
#. Juni
#. Juli
#. August
#. September
#. Oktober
#. November
#. Dezember
