‹ω#σοσaΜr½QΐJΞμbm6ζο§oYd:ªV³έi