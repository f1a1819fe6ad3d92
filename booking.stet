// Turns several banks' streaming quotes into one booking rate per currency for each period.
