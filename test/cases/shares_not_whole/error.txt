debt-relief: belonging "Car": the owners' percentages don't add up to 100
