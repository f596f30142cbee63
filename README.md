# Archive Loudness Recheck

An HTTP service, on Postgres, that has archived programs measured again when the delivery spec changes.
