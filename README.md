# streets
Stores sorted street names in front-coded form, and tells a car navigator which letters can follow whatever the driver has typed.
