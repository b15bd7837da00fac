#!/bin/sh
# Prints a short night's messages, with pauses so that each offer is made before it's accepted.
set -e
echo '{"type":"request","ride":"ann","from":"library","to":"labs","seats":2}'
sleep 1
echo '{"type":"accept","ride":"ann","offer":1}'
echo '{"type":"request","ride":"bob","from":"union","to":"labs","seats":0,"wheelchairs":1}'
sleep 1
echo '{"type":"accept","ride":"bob","offer":1}'
echo '{"type":"close"}'
echo '{"type":"delay","van":"owl","seconds":120}'
echo '{"type":"picked_up","van":"owl","ride":"ann"}'
echo '{"type":"no_show","van":"owl","ride":"bob"}'
echo '{"type":"dropped_off","van":"owl","ride":"ann"}'
