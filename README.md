# Wake Policy Auditor

Replays a recorded trace of a laptop's wakes against a file of wake-permission rules.
