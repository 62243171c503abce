// A signature as people see it, with its time by the farm's clock.
pub data Mark { name: Text, when: Text }
