# Audit Differences Sign-Off

An HTTP service that takes the errors found in an audit through the client's answer and the
partner's review, and judges the combined effect of those left uncorrected.
