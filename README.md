# Who Gets Which Campaign

An HTTP service that picks at most one campaign for each shopper, from what they did.
