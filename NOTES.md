# Notes

## Open questions
- **Which formats?** The spec names none. The assembly is a JSON file of our own, and the robot
  description is URDF, which ROS, Gazebo, PyBullet and MuJoCo read.
- **Is a fixed connection ever a place to cut?** We say no. So a powered joint whose two sides are
  also bolted together is an unsupported loop.

## Rules that must always hold
1. Every part belongs to exactly one link.
2. The links together weigh what the parts weigh, to the milligram.
3. Every link except the base has exactly one parent, and following parents leads to the base.
4. A powered joint is never cut. A loop is unsupported only if it has no unpowered joint to cut.
5. Parts that are fixed together share a link, and parts that can move against each other never do.
6. No joint vanishes silently: it's in the robot description, or the report says what became of it.
7. The robot has its joints, axes and balance points where the assembly has them.
