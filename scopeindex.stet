// An index of declarations, scopes and imports that keeps name lookups current as files change.
