# whoforgot

A Stet package that audits a trace of acquiring, sharing, handing over and releasing resources.
