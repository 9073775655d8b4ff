# rankings
A Stet package that searches all permitted weightings of several criteria for the best and worst rank that each item can take, and for the smallest change that would crown a different winner.
