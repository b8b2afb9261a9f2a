# textpace

A worker that splits texts into billable segments and paces them through a pool of sending numbers.
