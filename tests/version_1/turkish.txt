İzmir güzel. Işık var. Su şu, şu su.
